@import "stet/look";

/* The build works out the page's colors from this one, for light and dark. */
@palette { color: #1d5c96 }

.sign-in { width: 100%; max-width: 24rem; margin-inline: auto }
.signed-out { visibility: hidden }
.sign-in-again { width: 26rem; border: 0; background: none; box-shadow: none }
.sign-in-again[open] { display: grid; gap: 1rem }
.sign-in-again > .row { order: -1 }
.sign-in-again::backdrop { background: var(--background) }
fieldset[name=code] { display: contents }

.doorway { padding-block-start: 12vh }
.brand { white-space: nowrap }
.me { display: flex; align-items: center; gap: .5rem; color: inherit; text-decoration: none }
.short-form { max-width: 36rem }
.field-row { display: grid; grid-template-columns: repeat(auto-fit, minmax(9rem, 1fr)); gap: 1rem; align-items: start }

.cards { display: grid; grid-template-columns: repeat(auto-fill, minmax(min(24rem, 100%), 1fr)); gap: 1rem; padding: 0; list-style: none }
.cards > li { position: relative; margin: 0; align-content: start }
.cards > li:hover { border-color: var(--ring) }
.cards h2 a { color: inherit; text-decoration: none }
.cards h2 a::after { content: ""; position: absolute; inset: 0 }

.figures { display: flex; flex-wrap: wrap; gap: .75rem 2rem; margin: 0 }
.figures dt { color: var(--muted-foreground); font-size: .8125rem }
.figures dd { margin: 0; font-weight: 600; font-variant-numeric: tabular-nums }

.layer { display: grid; grid-template-columns: repeat(auto-fit, minmax(min(18rem, 100%), 1fr)); gap: 1rem 3rem; align-items: start }
dialog.roomy { width: 38rem }
.share-fields { display: grid; gap: .5rem }
.share-fields > .row { display: grid; grid-template-columns: 1fr 9rem auto }
.share-fields .input input { min-width: 0; text-align: end }

.back { display: inline-flex; align-items: center; gap: .375rem; justify-self: start; font-size: .875rem; text-decoration: none }
.hinted { display: grid; gap: .25rem }
.workbench { display: grid; gap: 2rem; align-items: start }
@media (min-width: 60rem) { .workbench { grid-template-columns: 24rem minmax(0, 1fr) } }

.figure-table { font-variant-numeric: tabular-nums }
.two-line small { display: block; color: var(--muted-foreground) }
.figure-table .total td { font-weight: 600; background: var(--muted) }
.figure-table .total td:not(:first-child) { text-align: end }
.rise { color: var(--destructive) }
.fall { color: var(--success) }

.timeline { display: grid; grid-template-columns: minmax(0, 1fr); margin: 0; padding: 0; list-style: none }
.timeline > li { position: relative; display: grid; grid-template-columns: minmax(0, 1fr); gap: .5rem; margin: 0 0 0 .3rem; padding: 0 0 1.75rem 1.5rem; border-inline-start: 2px solid var(--border) }
.timeline > li:last-child { border-color: transparent }
.timeline > li::before { content: ""; position: absolute; top: .3rem; left: calc(-.35rem - 1px); width: .7rem; height: .7rem; border-radius: 50%; background: var(--chart-1); box-shadow: 0 0 0 .3rem var(--background) }
.timeline hgroup { display: flex; flex-wrap: wrap; align-items: baseline; gap: 0 .75rem }
.timeline :is(h3, hgroup p, blockquote) { margin: 0 }
.timeline blockquote { white-space: pre-line; overflow-wrap: anywhere }
.facts { display: flex; flex-wrap: wrap; gap: .25rem 1.5rem; margin: 0; padding: 0; list-style: none }
.facts > li { margin: 0 }

.limit-meter { height: .5rem; overflow: hidden; border-radius: 1rem; background: var(--accent) }
.limit-meter > div { height: 100%; background: var(--chart-1) }
.limit-meter.spent > div { background: var(--warning-mark) }
.meters { display: grid; grid-template-columns: repeat(auto-fit, minmax(4rem, 1fr)); gap: .5rem }
.stakes { display: grid; grid-template-columns: repeat(auto-fill, minmax(min(19rem, 100%), 1fr)); gap: 1rem; padding: 0; list-style: none }
.stakes > li { margin: 0 }
