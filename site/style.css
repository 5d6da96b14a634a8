@import "stet/look";

@palette { color: #2f4a6b; gray: warm }

:root {
  --font-heading: "Iowan Old Style", "Palatino Linotype", Palatino, Georgia, "Liberation Serif", serif;
  --desk: light-dark(#f4f0e7, #14161a);
  --paper: light-dark(#fffdf8, #1d2026);
  --rule: light-dark(#e9e4d8, #2e323a);
  --ink: light-dark(#22334a, #dfe6f0);
  --resting: light-dark(#bf7f1f, #e3ac55);
  --wandering: light-dark(#8c5a9e, #bd8fce);
  --slower: light-dark(#4c7f99, #79aec9);
}

html, body { background: var(--desk) }

.bird-0 { --bird: light-dark(#1f5fbf, #6aa5ff) }
.bird-1 { --bird: light-dark(#b97d00, #f2bd3d) }
.bird-2 { --bird: light-dark(#0b8578, #3cc9b8) }
.bird-3 { --bird: light-dark(#d85f12, #ff9552) }
.bird-4 { --bird: light-dark(#7d4bc7, #b793f5) }
.bird-5 { --bird: light-dark(#58901c, #97cf55) }
.bird-6 { --bird: light-dark(#cf4593, #f78ac6) }
.bird-7 { --bird: light-dark(#3d4a5c, #b4c0d1) }
.bird-8 { --bird: light-dark(#c62b32, #ff7377) }
.bird-9 { --bird: light-dark(#1490bd, #66d1f5) }
.bird-10 { --bird: light-dark(#86552f, #cfa078) }
.bird-11 { --bird: light-dark(#7c7a12, #d3d162) }

/* The page. `chart_width` in state.stet follows these widths. */

.page { max-width: 1560px; margin-inline: auto; padding: 0 24px 48px }
.page main { display: grid; grid-template-columns: minmax(0, 1fr); gap: 14px }
.workbench { display: grid; grid-template-columns: minmax(0, 1fr) 330px; align-items: start; gap: 16px }
.workbench > div { display: grid; grid-template-columns: minmax(0, 1fr); gap: 16px }

.paper {
  padding: 12px;
  border: 1px solid var(--rule);
  border-radius: 12px;
  background: var(--paper);
}

.paper p, .paper h2 { margin: 0 }
.paper h2 { color: var(--ink); font-family: var(--font-heading) }
.caption { display: flex; flex-wrap: wrap; align-items: baseline; gap: 4px 12px; padding: 2px 6px 8px }
.caption h2 { font-size: 1.2rem }
.caption p { margin-right: auto; color: var(--muted-foreground) }

.tools { display: flex; flex-wrap: wrap; align-self: center }

.masthead { display: flex; flex-wrap: wrap; align-items: center; gap: 8px 12px; padding-block: 14px }
.title { display: flex; align-items: center; gap: 8px; margin: 0 auto 0 0; color: var(--ink); font-weight: 600 }
.title svg { width: 24px; height: 24px }

.heading { display: flex; flex-wrap: wrap; align-items: end; justify-content: space-between; gap: 8px 32px }
.heading h1 { color: var(--ink); font-size: 2.2rem; line-height: 1.1 }
.facts { display: flex; gap: 32px; margin: 0 }
.facts dt { color: var(--muted-foreground); font-size: 0.8rem }
.facts dd { margin: 0; color: var(--ink); font: 600 1.35rem var(--font-heading) }

.birds { display: flex; flex-wrap: wrap; gap: 6px; max-height: 8.4rem; margin: -4px; padding: 4px; overflow: auto }
.birds button { border-radius: 99px; background: var(--paper) }

.birds [aria-pressed="true"] {
  box-shadow: inset 0 0 0 1.5px var(--bird);
  background: color-mix(in srgb, var(--bird) 14%, var(--paper));
  color: var(--foreground);
}

.ring { display: inline-block; flex: none; width: 12px; height: 12px; border: 3.5px solid var(--bird); border-radius: 50% }

@media (width < 1100px) {
  .page { padding-inline: 10px }
  .workbench { grid-template-columns: minmax(0, 1fr) }

  /* The figures go right under the chart, where they can be seen while a cursor is dragged. */
  .workbench > div { display: contents }
  .gaps, .breakdown { order: -1 }
}

/* The chart. */

.plot { display: block; width: 100%; font-size: 12px; user-select: none; cursor: ew-resize; touch-action: pan-y }
.rule { stroke: var(--rule) }
.tick { fill: var(--muted-foreground); font-size: 11px }
.tick.distance { text-anchor: middle }
.tick.gap { text-anchor: end; dominant-baseline: central }

.strand { fill: none; stroke: var(--bird); stroke-width: 2.5; stroke-linecap: round; stroke-linejoin: round }
.strand.chosen { stroke-width: 3.2 }
.strand .casing { stroke: var(--paper); stroke-width: 3.9; stroke-linecap: butt }
.strand .silent { stroke-dasharray: 0.1 5 }
.glow { fill: none; stroke: var(--bird); stroke-width: 11; stroke-linejoin: round; opacity: 0.14 }

.name { fill: var(--bird); stroke: var(--paper); stroke-width: 3; paint-order: stroke; dominant-baseline: central; cursor: pointer }
.name.chosen { font-weight: 700 }

/* The map. */

.direct { stroke: var(--muted-foreground); stroke-dasharray: 6 5; opacity: 0.6 }
.map .strand:not(.chosen) { stroke-width: 1.5; opacity: 0.7 }

/* The cursors. */

.handles > * { margin-inline: -16px; width: auto }
.handles input:first-of-type::-webkit-slider-thumb { border-radius: 8px 8px 0 }
.handles input:last-of-type::-webkit-slider-thumb { border-radius: 8px 8px 8px 0 }
.cursor { stroke: var(--ink); stroke-width: 1.5; pointer-events: none }
.veil { fill: var(--paper); opacity: 0.62; pointer-events: none }

/* Lost time. */

.cause-resting { --cause: var(--resting) }
.cause-wandering { --cause: var(--wandering) }
.cause-slower { --cause: var(--slower) }

.breakdown { display: flex; flex-direction: column; gap: 14px; padding: 16px 18px }
.breakdown h2 { display: flex; align-items: center; gap: 8px; font-size: 1.4rem; overflow-wrap: anywhere }
.total { color: var(--muted-foreground); font-size: 1.1rem }
.total strong { color: var(--ink); font: 600 3rem/1 var(--font-heading); font-variant-numeric: lining-nums tabular-nums }
.causes { display: grid; gap: 10px; margin: 0; padding: 0 }
.causes li { display: grid; grid-template-columns: 1fr auto; gap: 3px; margin: 0; font-variant-numeric: tabular-nums }
.causes .bar { grid-column: span 2; background: var(--rule) }
.bar { display: flex; height: 10px; overflow: hidden; border-radius: 3px }
.bar span { background: var(--cause) }
.bar .gained { background: repeating-linear-gradient(135deg, var(--cause) 0 2px, transparent 2px 5px) }
.details { display: grid; grid-template-columns: 1fr auto; gap: 2px; margin: 0; font-variant-numeric: tabular-nums }
.details dt { color: var(--muted-foreground); font-weight: 400 }
.details dd { margin: 0; text-align: end }
.caveat { padding-left: 10px; border-left: 3px dotted var(--muted-foreground); color: var(--muted-foreground); font-size: 0.8rem }

/* Events. */

.event-badge { color: var(--ink) }
.event-badge > circle { fill: var(--paper); stroke: var(--ink); stroke-width: 1.1 }
.event-badge svg { width: 24px; height: 24px; stroke-width: 2.8 }
.kind-reunion, .kind-join, .kind-rest, .kind-circling { color: var(--paper) }
:is(.kind-reunion, .kind-join) > circle { fill: var(--ink); stroke: var(--paper) }
.kind-rest > circle { fill: var(--resting); stroke: var(--paper) }
.kind-circling > circle { fill: var(--wandering); stroke: var(--paper) }
.inline-badge { width: 22px; height: 22px }

.marker { cursor: pointer }
.legend { display: flex; flex-wrap: wrap; justify-content: center; gap: 4px 18px; margin: 6px 0 0; padding: 0 }
.legend li { display: flex; align-items: center; gap: 6px; margin: 0; color: var(--muted-foreground); font-size: 0.8rem }
.sample { width: 36px; height: 20px }

.diary ol { max-height: 34rem; margin: 0; padding: 2px; overflow: auto; list-style: none }
.diary li { margin: 0 }
.diary button { display: grid; grid-template-columns: auto 1fr; gap: 0 10px; width: 100%; padding: 6px; border-radius: 8px; text-align: start }
.diary button:hover { background: var(--desk) }
.diary .inline-badge { grid-row: span 2; align-self: start }
.diary small { color: var(--muted-foreground) }
.what::first-letter { text-transform: uppercase }

/* The replay. */

.playback { display: flex; align-items: center; gap: 12px; padding: 12px 6px 2px }
.playback button:first-child { min-width: 6.5em }
.playback input { flex: 1; min-width: 0 }
.now { font-variant-numeric: tabular-nums }
.parties { display: flex; flex-wrap: wrap; align-content: start; gap: 6px; min-height: 4rem; margin: 8px 6px 0; padding: 0; list-style: none }
.parties li { margin: 0; padding: 4px 10px; border-radius: 14px; background: var(--desk); font-size: 0.8rem }
.parties .ring { vertical-align: -1px }
.flyer { fill: var(--bird); stroke: var(--paper); stroke-width: 2.5; paint-order: stroke; pointer-events: none }
.flyer.is-unseen { opacity: 0.3 }
.flyer.is-home { display: none }

/* The team and the result. */

.team, .result { padding-inline: 18px }
:is(.team, .result) tr { --row-background: var(--paper) }
:is(.team, .result) th { background: var(--paper) }
:is(.team, .result) .caption { padding-inline: 0 }
:is(.team, .result) td { font-variant-numeric: tabular-nums }
.team td button, .entrant { display: flex; align-items: center; gap: 8px }
.team tr:has([aria-pressed="true"]) { --row-background: var(--desk) }
.team td.lost { width: 24%; font-weight: 600 }
.team td.silence { color: var(--muted-foreground) }
.with-bar { display: grid; grid-template-columns: minmax(60px, 1fr) 4.5em; align-items: center }

/* How it's worked out. */

.method { display: grid; grid-template-columns: repeat(auto-fit, minmax(13rem, 1fr)); gap: 16px 32px; padding: 20px 6px 0 }
.method h2 { margin: 0 0 4px; color: var(--ink); font: 600 1.1rem var(--font-heading) }
.method p { margin: 0; color: var(--muted-foreground) }

/* Pasting. */

dialog.paste { width: min(44rem, 100vw - 2rem); max-width: none }
.paste .drop-zone { display: grid; gap: 8px }
.paste textarea { width: 100%; height: 9rem; field-sizing: fixed; font: 0.85rem/1.5 ui-monospace, monospace }
.sheet { display: grid; grid-template-columns: repeat(auto-fit, minmax(15rem, 1fr)); align-items: start; gap: 16px }
.sheet label:has(textarea) { grid-column: 1 / -1 }
.paste .sheet textarea { height: 5rem }

/* The form may be taller than the window, and Enter sends it from any field. */
dialog.paste { scroll-padding-bottom: 6rem }
.paste .alert { position: sticky; bottom: 0 }

.notes {
  max-height: 6.5rem;
  margin: 0;
  padding: 8px 14px;
  overflow: auto;
  border-radius: 8px;
  background: light-dark(#faebc4, #3a3118);
  list-style: none;
}
