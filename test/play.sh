#!/bin/sh
# Starts the built server, opens its first screen in Chromium, and saves a picture in tmp/frames.png.
# It fails on a 500, or if the page is blank, or logs or throws an error.
# It's skipped if Chromium doesn't start. To have it fail instead, as in CI, remove --skip-without-chromium.
cd "$(dirname "$0")/.." || exit

# Deleting Chromium's profile afterward sometimes fails because files are still arriving in it. That
# says nothing about the page, so such a run is repeated. Any other failure is final.
for _ in 1 2 3 4 5 6 7 8; do
  output=$(node "$STET_ROOT/web/browser/screenshots.mjs" --skip-without-chromium "$PROGRAM" tmp/frames.png 2>&1)
  status=$?
  printf '%s\n' "$output"
  case $output in
    *"stopped: Error: ENOTEMPTY: directory not empty, rmdir "*/browser-*) ;;
    *) break ;;
  esac
done
exit $status
