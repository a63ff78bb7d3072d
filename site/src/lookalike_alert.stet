// Warns that a request's supplier may be a known one under another name.
import icons { Icon }
import widgets/dialog
import ../../src/suppliers { Lookalike }

pub view LookalikeAlert(supplier: Str, lookalike: Lookalike) {
  <div class="alert warning">
    <Icon name={icons.triangle_alert}/>
    <p>"Is {supplier} the same supplier as {lookalike.name}? Their totals are kept apart."</p>
    <button
      class="small end"
      aria-label="Merge with {lookalike.name}"
      on.click={
        detail = "Their requests will be added together. Only a finance director can undo this."
        if await dialog.confirm(
          "Merge {supplier} and {lookalike.name}?",
          detail,
          accept: "Merge them",
        ) {
          await Server.suppliers.merge(lookalike.newer_key, lookalike.older_key)
        }
      }
    >
      "Merge…"
    </button>
  </div>
}
