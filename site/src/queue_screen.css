.stack { --gap: .625rem; margin-top: 1.75rem }
.what p { margin: 0 }
.tray { margin: 0; padding: 0; overflow: hidden; list-style: none }
.tray li { margin: 0 }
.tray li + li { border-top: 1px solid var(--border) }
.tray a { display: grid; grid-template-columns: minmax(0, 1fr) auto; gap: .75rem 2rem; padding: .875rem 1.25rem; color: inherit; text-decoration: none; outline-offset: -2px }
.tray a:hover { background: color-mix(in srgb, var(--muted) 45%, transparent) }
small:not(.warning) { color: var(--muted-foreground) }
.amount { font-size: 1.125rem }
.standing { display: grid; grid-column: 1 / -1; gap: .5rem }

@media (min-width: 64rem) {
  .tray a { grid-template-columns: minmax(0, 1fr) auto 19rem; align-items: center }
  .standing { grid-column: auto }
}
