@import "stet/look";

/* The green of a ledger, on warm paper. Amber is kept for what's over the limit. */
@palette { color: #1d6b57; gray: warm }

:root { --font-heading: "Iowan Old Style", Charter, "Bitstream Charter", Georgia, serif; --over-limit: light-dark(#c2690a, #f0a23b) }

/* The frame */
.account { height: auto; min-width: 0; padding: .375rem; justify-content: start; text-align: start }
.account span.wide-only { overflow: hidden; text-overflow: ellipsis }
.account small { display: block; color: var(--muted-foreground); font-weight: normal }

/* Shared by several screens */
.stats { margin-bottom: 2rem }
.columns { align-items: start }
.person { display: flex; gap: .625rem; align-items: center }
td small { display: block; color: var(--muted-foreground); font-weight: normal }
td strong { font-weight: 550 }
td .badge + span { margin-inline-start: .25rem; vertical-align: middle }
blockquote { white-space: pre-line }
.inline-form { flex: 1; align-items: start }
.inline-form > div { flex: 1 1 8rem }
label input[role=combobox] { width: 100% }

/* A request's screen and an invoice's */
.reason { font-size: 1.125rem }
.panels { display: grid; grid-template-columns: minmax(0, 1fr); gap: 1.25rem; align-items: start }

@media (min-width: 64rem) {
  .panels { grid-template-columns: minmax(0, 1fr) 22rem }
}

/* The ledger's search box gives way, so that its other controls fit on one line. */
@media (min-width: 75rem) {
  .table-layout:has(.ledger) > .table-toolbar > :first-child { flex: 1 1 6rem; min-width: 0; max-width: 18rem }
}

/* People paste long links into reasons and notes. */
main :is(h1, h2, p, blockquote, li a), .wrap * { overflow-wrap: anywhere }

/* Signing in */
.lobby { display: grid; gap: 1.5rem; max-width: 26rem; margin: 10vh auto; padding-inline: 1rem }
.lobby > header { display: grid; gap: .5rem; justify-items: center; text-align: center }
.lobby > header svg { width: 3rem; height: 3rem; padding: .625rem; border-radius: .75rem; background: var(--primary); color: var(--primary-foreground) }
.lobby > header strong { font: 600 1.75rem var(--font-heading) }
.sign-in { width: 100%; max-width: 24rem; margin-inline: auto }
.sign-in button { width: 100% }
.signed-out { visibility: hidden }
.sign-in-again { width: 26rem; border: 0; background: none; box-shadow: none }
.sign-in-again[open] { display: grid; gap: 1rem }
.sign-in-again > .row { order: -1 }
.sign-in-again::backdrop { background: var(--background) }
fieldset[name=code] { display: contents }
