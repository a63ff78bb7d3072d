.invoice { display: grid; gap: .375rem; padding-top: .75rem; border-top: 1px dashed var(--border) }
.invoice a { overflow-wrap: anywhere }
.record { display: grid; grid-template-columns: repeat(auto-fit, minmax(10rem, 1fr)); align-items: start; padding-top: .75rem; border-top: 1px solid var(--border) }
.record button { grid-column: 1 / -1; justify-self: start }
