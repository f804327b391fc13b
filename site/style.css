@import "stet/look";

/* The build works out the page's colors from this one. `stet doc PAGE-PARTS.look` has the other settings, and the classes. */
@palette { color: #14558f }

.account { flex-wrap: nowrap; justify-content: space-between }
.account a { display: flex; align-items: center; gap: .5rem; min-width: 0; color: inherit; text-decoration: none }
.account .wide-only { overflow: hidden; text-overflow: ellipsis; white-space: nowrap }
.account button { flex: none }
.form-dialog { width: 32rem }
.short-form { max-width: 30rem }
.short-form input { width: 100% }
.form-dialog form > :is(p, ul) { margin-block: 0 }

.welcome { display: grid; place-items: center; min-height: 100dvh; padding: 1rem; background: var(--selected) }
.sign-in > svg { width: 2.5rem; height: 2.5rem; color: var(--primary-text) }
.sign-in { width: 100%; max-width: 24rem; margin-inline: auto }
.signed-out { visibility: hidden }
.sign-in-again { width: 26rem; border: 0; background: none; box-shadow: none }
.sign-in-again[open] { display: grid; gap: 1rem }
.sign-in-again > .row { order: -1 }
.sign-in-again::backdrop { background: var(--background) }
fieldset[name=code] { display: contents }

/* A day's color says what it costs: green while it's free, and then from amber to deep red. */
.tier-free { --tier: #1f9d63 }
.tier-excused { --tier: #7b8794 }
.tier-1 { --tier: #e5a50a }
.tier-2 { --tier: #ee7218 }
.tier-3 { --tier: #dc3a34 }
.tier-4 { --tier: #c01c55 }
.tier-5 { --tier: #9c1f86 }
.tier-6 { --tier: #7433b0 }

.pair { display: grid; grid-template-columns: 1fr 1fr; gap: 1rem; align-items: start }

.terms-cards { display: grid; grid-template-columns: repeat(auto-fill, minmax(min(24rem, 100%), 1fr)); gap: 1rem }
.terms-cards > * { align-content: start; justify-content: stretch }
.rate-steps { display: grid; grid-template-columns: auto 1fr auto; gap: .5rem 1rem; margin: 0; padding: 0 }
.rate-steps li { display: grid; grid-column: 1 / -1; grid-template-columns: subgrid; align-items: center }
.rate-steps i { height: .75rem; border-radius: 3px; background: var(--tier) }
.rate-steps b { grid-column: 3; text-align: end; font-weight: 600; font-variant-numeric: tabular-nums }
.rate-steps .tier-free b { color: var(--success) }

.container-name { display: grid; justify-items: start }
.container-name a { font-weight: 600; letter-spacing: .02em; font-variant-numeric: tabular-nums }
.container-name small { font-weight: 400 }
.list .container-name small { white-space: normal }
td .container-name { padding-block: .25rem }
.clock { color: var(--foreground); background: color-mix(in srgb, var(--tier) 18%, var(--background)) }
.clock::before { content: ""; width: .5rem; height: .5rem; border-radius: 2px; background: var(--tier) }

.stats { margin-block: 1.75rem }
@media (min-width: 72rem) { .with-aside { display: grid; grid-template-columns: minmax(0, 1fr) 19rem; column-gap: 2.5rem } }
.roomy { gap: 1.75rem }
.roomy > .stats { margin-block: 0 }
.week { display: grid; grid-template-columns: repeat(7, minmax(0, 1fr)); gap: .25rem; text-align: center }
.week label { justify-items: center; font-size: .8125rem }
.week input { width: 100%; min-width: 0; padding-inline: 0; text-align: center }
.week .field-error { grid-column: 1 / -1; order: 1; text-align: start }

@media print { .shell:has(.invoice-title) > header, .invoice-title button { display: none } }
