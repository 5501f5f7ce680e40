figure { display: grid; grid-template-columns: minmax(0, 1fr); gap: .75rem; margin: .5rem 0 1rem }
.scroller { overflow-x: auto; padding-block-start: .75rem }
.tower { min-width: min-content; padding-inline-start: 3.5rem }

.band, .axis { display: flex; border-block-start: 1px solid var(--border) }
.band { min-height: 2.25rem }
.band.covered { min-height: 3.25rem; background: var(--muted) }
.band:not(.covered) .label { color: var(--muted-foreground) }
.axis { border-color: var(--input) }

.label { position: relative; flex: none; box-sizing: border-box; width: 7.5rem; align-content: center; padding-inline: .75rem .25rem; font-size: .8125rem; font-weight: 500; line-height: 1.15; overflow-wrap: anywhere }
.tick { position: absolute; top: 0; left: -3.5rem; translate: 0 -50%; padding-inline-end: .25rem; white-space: nowrap; background: var(--background); color: var(--muted-foreground); font-weight: 400 }
.limit { flex: none; box-sizing: border-box; width: 12rem; display: grid; align-content: center; gap: .25rem; padding-inline: 1rem }

.column, .name { flex: 1; width: 5rem; min-width: 5rem }
.column { display: flex; flex-direction: column-reverse; align-items: center }
.slice { flex: none; width: min(70%, 5rem) }
.name { box-sizing: border-box; padding: .5rem .375rem 0; font-size: .8125rem; line-height: 1.25; text-align: center; overflow-wrap: anywhere }
.name small { display: block; color: var(--muted-foreground) }

.ceded { background: var(--chart-1) }
.kept { background: color-mix(in oklab, var(--input) 70%, var(--background)) }
.capped { background: repeating-linear-gradient(135deg, var(--warning-mark) 0 2px, var(--warning-soft) 2px 6px) }

figcaption { display: flex; flex-wrap: wrap; justify-content: center; gap: .25rem 1.5rem; font-size: .8125rem }
figcaption i { display: inline-block; width: .75rem; height: .75rem; margin-inline-end: .375rem; border-radius: 2px; vertical-align: -.0625rem }

.crowded :is(.column, .name) { width: 1.5rem; min-width: 1.5rem }
.crowded .name { padding: .5rem 0 0; max-height: 11rem; writing-mode: vertical-rl; align-content: center; text-align: start; white-space: nowrap; overflow: hidden; text-overflow: ellipsis }
.crowded .name small { display: none }

@media (max-width: 40rem) {
  .label { width: 3.5rem; padding-inline-start: .25rem; font-size: .75rem }
  .limit { width: 5.5rem; padding-inline: .375rem; line-height: 1.1 }
  .column, .name { width: 1.5rem; min-width: 1.5rem }
  .name { padding: .5rem 0 0; max-height: 10rem; writing-mode: vertical-rl; align-content: center; text-align: start; white-space: nowrap; overflow: hidden }
  .name small { display: none }
}
