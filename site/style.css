@import "stet/look";

/* The build works out the page's colors from this one, for light and dark. */
@palette { color: #1d5c96 }

/* Signing in */
.doorway { max-width: 30rem; margin-inline: auto; padding: 12vh 1rem 2rem }
.sign-in { width: 100%; max-width: 26rem; margin-inline: auto }
.sign-in h1 { flex-wrap: nowrap; font-size: 1.375rem; color: var(--primary-text) }
.signed-out { visibility: hidden }
.sign-in-again { width: 28rem; border: 0; background: none; box-shadow: none }
.sign-in-again[open] { display: grid; gap: 1rem }
.sign-in-again > .row { order: -1 }
.sign-in-again::backdrop { background: var(--background) }

/* The frame */
.brand { white-space: nowrap }
.me { display: flex; align-items: center; gap: .5rem; color: inherit; text-decoration: none }
.back { display: inline-flex; align-items: center; gap: .375rem; justify-self: start; font-size: .875rem; text-decoration: none }
main section { row-gap: 1rem }
main :is(hgroup, summary) { overflow-wrap: anywhere }

/* Forms */
.short-form { max-width: 36rem }
.hinted { display: grid; gap: .25rem }
.field-row { display: grid; grid-template-columns: repeat(auto-fit, minmax(9rem, 1fr)); gap: 1rem; align-items: start }
.workbench { display: grid; grid-template-columns: minmax(0, 1fr); gap: 2rem; align-items: start }
@media (min-width: 60rem) { .workbench { grid-template-columns: 22rem minmax(0, 1fr) } }
.preview .empty { border: 1px dashed var(--input); border-radius: var(--radius); max-width: none }
dialog.roomy { width: 52rem }
.fieldset-row { display: grid; grid-template-columns: repeat(auto-fit, minmax(min(20rem, 100%), 1fr)); gap: 1.5rem 2.5rem; align-items: start }
.rate-fields { display: grid; grid-template-columns: repeat(auto-fill, minmax(6rem, 1fr)); gap: .5rem; align-items: start }
.share-fields { display: grid; gap: .5rem }
.share-fields > .row { display: grid; grid-template-columns: 1fr 8rem auto }
.share-fields .input input { min-width: 0; text-align: end }

/* Cards */
.cards, .stakes { display: grid; gap: 1rem; padding: 0; list-style: none }
.cards { grid-template-columns: repeat(auto-fill, minmax(min(24rem, 100%), 1fr)) }
.stakes { grid-template-columns: repeat(auto-fill, minmax(min(19rem, 100%), 1fr)) }
:is(.cards, .stakes) > li { position: relative; margin: 0; align-content: start }
.cards > li:hover { border-color: var(--ring) }
.cards h2 a { color: var(--primary-text); text-decoration: none }
.cards h2 a::after { content: ""; position: absolute; inset: 0 }
.layer { display: grid; grid-template-columns: repeat(auto-fit, minmax(min(18rem, 100%), 1fr)); gap: 1rem 3rem; align-items: start }
.layer > * { margin: 0 }

/* Figures */
@media (min-width: 40rem) { .stats:has(> :nth-child(5)) { display: grid; grid-template-columns: repeat(auto-fit, minmax(18rem, 1fr)) } }
.figures { display: flex; flex-wrap: wrap; gap: .75rem 2rem; margin: 0 }
.figures dt { color: var(--muted-foreground); font-size: .8125rem }
.figures dd { margin: 0; font-weight: 600; font-variant-numeric: tabular-nums }
.rise { color: var(--destructive) }
.fall { color: var(--success) }
/* A premium that rises is good for one side and bad for the other, so it has no color. */
.premium-changes :is(.rise, .fall) { color: inherit }
.premium-changes h4 { margin-block: 1rem 0 }
.limit-meter { height: .5rem; overflow: hidden; border-radius: 1rem; background: var(--accent) }
.limit-meter > div { height: 100%; background: var(--chart-1) }
.limit-meter.spent > div { background: var(--warning-mark) }
.meters { display: grid; grid-template-columns: repeat(auto-fit, minmax(4rem, 1fr)); gap: .5rem }

/* The list of reinsurers */
.reinsurers { max-width: 48rem }
.reinsurers li { align-items: start }
.reinsurers .holding { display: flex; flex-wrap: wrap; justify-content: space-between; gap: 0 1rem; margin-block-start: .25rem; font-size: inherit }

/* Tables */
.two-line small { display: block; color: var(--muted-foreground) }
.figure-table { font-variant-numeric: tabular-nums }
.figure-table .row-link { color: var(--primary-text); font-weight: 500 }
.figure-table tr:has(.total) td { font-weight: 650 }
.figure-table .amount { white-space: nowrap }
/* Up to 48rem, rows are cards, and each amount has its heading before it. */
.figure-table td::before { white-space: normal }
/* The amounts scroll under the first column, so that shrinks to its least width before they have to. */
@media (width > 48rem) {
  .figure-table th { max-width: 14rem; padding-block: .375rem; vertical-align: bottom; white-space: normal; overflow-wrap: break-word }
  .figure-table :is(th, td):first-child { min-width: 11rem; max-width: none; white-space: normal; overflow-wrap: anywhere }
}

/* The history, and a reinsurer's notices */
.timeline { max-width: 56rem; margin: 0; padding: 0; list-style: none }
.timeline > li { position: relative; display: grid; grid-template-columns: minmax(0, 1fr); gap: .25rem; margin: 0 0 0 .3rem; padding: 0 0 1.5rem 1.25rem; border-inline-start: 2px solid var(--border) }
.timeline > li:last-child { border-color: transparent }
.timeline > li::before { content: ""; position: absolute; top: .3rem; left: calc(-.35rem - 1px); width: .7rem; height: .7rem; border-radius: 50%; background: var(--chart-1); box-shadow: 0 0 0 .3rem var(--background) }
.timeline hgroup { display: flex; flex-wrap: wrap; align-items: baseline; gap: 0 .75rem }
.timeline :is(h3, hgroup p, blockquote) { margin: 0 }
.timeline blockquote { white-space: pre-line; overflow-wrap: anywhere }
.timeline details { border: 0; padding: 0 }
.timeline summary { justify-content: start; width: fit-content; min-height: 0; padding-block: .125rem; font-weight: 400 }
.facts { display: flex; flex-wrap: wrap; gap: .25rem 1.5rem; margin: 0; padding: 0; list-style: none }
/* The indent shows where a line that has wrapped goes on. */
.facts > li { margin: 0; padding-inline-start: 1rem; text-indent: -1rem; overflow-wrap: anywhere }
/* Invisible marks in a name can break out of a bdi, but not out of a block. */
.facts bdi { display: inline-block; max-width: 100%; text-indent: 0 }
.notices .facts { display: grid }

@media (max-width: 40rem) { .stats dd { font-size: 1.25rem } }
