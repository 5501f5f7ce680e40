@import "stet/look";

/* The build works out the page's colors from this one, for light and dark. */
@palette { color: #1d5c96 }

.sign-in { width: 100%; max-width: 24rem; margin-inline: auto }
.signed-out { visibility: hidden }
.sign-in-again { width: 26rem; border: 0; background: none; box-shadow: none }
.sign-in-again[open] { display: grid; gap: 1rem }
.sign-in-again > .row { order: -1 }
.sign-in-again::backdrop { background: var(--background) }
fieldset[name=code] { display: contents }

.doorway { padding-block-start: 12vh }
.brand { white-space: nowrap }
.me { display: flex; align-items: center; gap: .5rem; color: inherit; text-decoration: none }
.short-form { max-width: 36rem }
.field-row { display: grid; grid-template-columns: repeat(auto-fit, minmax(9rem, 1fr)); gap: 1rem; align-items: start }

.cards { display: grid; grid-template-columns: repeat(auto-fill, minmax(min(24rem, 100%), 1fr)); gap: 1rem; padding: 0; list-style: none }
.cards > li { position: relative; margin: 0; align-content: start }
.cards > li:hover { border-color: var(--ring) }
.cards h2 a { color: inherit; text-decoration: none }
.cards h2 a::after { content: ""; position: absolute; inset: 0 }

.figures { display: flex; flex-wrap: wrap; gap: .75rem 2rem; margin: 0 }
.figures dt { color: var(--muted-foreground); font-size: .8125rem }
.figures dd { margin: 0; font-weight: 600; font-variant-numeric: tabular-nums }

.layer { display: grid; grid-template-columns: repeat(auto-fit, minmax(min(18rem, 100%), 1fr)); gap: 1rem 3rem; align-items: start }
dialog.roomy { width: 38rem }
.share-fields { display: grid; gap: .5rem }
.share-fields > .row { display: grid; grid-template-columns: 1fr 9rem auto }
.share-fields .input input { min-width: 0; text-align: end }

.back { display: inline-flex; align-items: center; gap: .375rem; justify-self: start; font-size: .875rem; text-decoration: none }
.hinted { display: grid; gap: .25rem }
.workbench { display: grid; gap: 2rem; align-items: start }
@media (min-width: 60rem) { .workbench { grid-template-columns: 24rem minmax(0, 1fr) } }

.figure-table { font-variant-numeric: tabular-nums }
.figure-table small { display: block; color: var(--muted-foreground) }
.figure-table .total td { font-weight: 600; background: var(--muted) }
.figure-table .total td:not(:first-child) { text-align: end }
.rise { color: var(--destructive) }
.fall { color: var(--success) }
