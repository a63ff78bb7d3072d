.tally { --meter-height: 1.5rem }
.verdict { max-width: none; margin-top: -.5rem; font-weight: 550; text-align: end }
.receipt { margin: 0; padding: 0; list-style: none }
.receipt > li { display: flex; gap: 1rem; justify-content: space-between; padding-block: .625rem; border-top: 1px dashed var(--border) }
.receipt > li > div { min-width: 0 }
.receipt small { display: block; color: var(--muted-foreground) }
.receipt .number { white-space: nowrap }
.receipt > .total { padding-bottom: 0; border-top: 3px double var(--foreground); font-size: 1.125rem; font-weight: 650 }
.earlier-note { margin-top: .375rem; padding-inline-start: .625rem; border-inline-start: 2px solid var(--border); font-size: .8125rem }
