.history { display: grid; gap: .25rem; color: var(--muted-foreground); font-size: .875rem }
.history > * { margin: 0 }
