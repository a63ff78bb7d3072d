.meter { --tone: var(--primary); position: relative; display: flex; min-width: 8rem; height: var(--meter-height, .625rem); border-radius: 3px; background: var(--muted); print-color-adjust: exact }
.over { --tone: var(--over-limit) }
.approved, .asked { border-radius: 3px; box-shadow: inset -2px 0 var(--card) }
.approved { background: var(--tone) }
.asked { background: repeating-linear-gradient(-45deg, var(--tone) 0 3px, color-mix(in srgb, var(--tone) 35%, var(--card)) 3px 6px) }
.mark { position: absolute; inset-block: -.25rem; width: 2px; margin-inline-start: -1px; background: var(--foreground) }
