@import "stet/look";

@palette { color: #3aa6c9 }

:root {
  --font-heading: Georgia, serif;
  --radius: 10px;

  /* The page is always dark on a screen. The light colors are for a printout. */
  --background: light-dark(#fff, #0a1822);
  --card: light-dark(#fff, #112635);
  --popover: light-dark(#fff, #112635);
  --accent: light-dark(#eee, #183142);
  --muted: light-dark(#eee, #183142);
  --secondary: light-dark(#eee, #183142);
  --border: light-dark(#ccc, #274458);
  --muted-foreground: light-dark(#555, #a3b7c4);
}

.game {
  /* The stage is as wide as it can be with both of its pictures in the window. */
  --stage-width: max(560px, (100dvh - 76px) * 1.42);

  max-width: calc(var(--stage-width) + 380px);
  margin-inline: auto;
  padding: 0 16px 16px;
}

.game > header {
  display: flex;
  flex-wrap: wrap;
  align-items: center;
  gap: 4px 20px;
  padding-block: 10px;
}

.time { display: flex; align-items: center; gap: 4px; margin-inline-start: auto; }
.time button.ghost[aria-pressed="true"] { background: #ffc247; color: #14202a; }
.clock { margin: 0 8px 0 0; color: var(--muted-foreground); white-space: nowrap; }

.clock b {
  margin-inline-start: 6px;
  color: var(--foreground);
  font-size: 1.3rem;
  font-variant-numeric: tabular-nums;
}

h1 { margin: 0; font-size: 1.35rem; white-space: nowrap; }
h1 i { color: #8fd3e8; font-weight: 400; }

.map {
  position: relative;
  aspect-ratio: 2;
}

.map canvas {
  position: absolute;
  width: 100%;
  height: 100%;
}

#section { display: block; width: 100%; aspect-ratio: 4000 / 820; }
#scene { outline: none; touch-action: none; }
.over-berg { cursor: grab; }
.aiming { cursor: crosshair; }

.paused {
  position: absolute;
  inset: 10px auto auto 10px;
  margin: 0;
  padding: 2px 12px;
  border-radius: 14px;
  background: #0a1822cc;
  white-space: nowrap;
  pointer-events: none;
}

.board {
  display: grid;
  grid-template-columns: minmax(0, var(--stage-width)) minmax(270px, 1fr);
  gap: 14px;
}

.stage { align-self: start; overflow: hidden; border-radius: var(--radius); }

aside { display: flex; flex-direction: column; gap: 10px; }
aside section { padding: 10px 14px; border-radius: var(--radius); background: var(--card); }
aside :is(ul, ol, p, dl, dd) { margin: 0; padding: 0; list-style: none; }

aside h2 {
  margin: 0 0 4px;
  color: #8fd3e8;
  font-size: 1rem;
}

.tugs header { display: flex; align-items: baseline; justify-content: space-between; }
.tugs header p { color: var(--muted-foreground); }
.tugs data { color: var(--foreground); font-variant-numeric: tabular-nums; }
.tugs li { display: flex; flex-wrap: wrap; align-items: center; gap: 0 8px; min-height: 26px; }
.tugs b { width: 3.4em; }
.tugs button { margin-inline-start: auto; }

.tank { display: flex; flex: 1 0 100%; align-items: center; gap: 8px; margin-block-end: 4px; }
.gauge { flex: 0 0 3.4em; height: 8px; overflow: hidden; border-radius: 4px; background: #ffffff1f; }
.gauge i { display: block; height: 100%; }

[data-verdict="on_time"] { --verdict: #6fe0b5; }
[data-verdict="late"] { --verdict: #ffc247; }
[data-verdict="canceled"] { --verdict: #ff8175; }

.ferry p { min-height: 2.6em; line-height: 1.3; }
.ferry.held { background: #46222a; }
.tally { display: flex; align-items: center; justify-content: space-between; }
.tally b { color: var(--verdict); }

/* A column for each day, and a row for each of its sailings. */
.pips { display: grid; grid: repeat(4, 12px) / auto-flow 16px; gap: 4px; }
.pips i { border-radius: 4px; background: var(--verdict, #ffffff1f); }

mark { padding: 0 6px; border-radius: 9px; background: #ffc247; color: #14202a; font-weight: 700; }

.berg { min-height: 142px; }
.berg small { color: var(--foreground); font: 0.85rem var(--font-sans); margin-inline-start: 4px; }
.berg dl { display: flex; gap: 22px; margin-block-end: 4px; }
.berg dl div { display: block; }
.berg dd { font-weight: 700; font-variant-numeric: tabular-nums; }

/* It takes whatever height the stage leaves, and old calls fade out at the bottom. */
.radio { flex: 1 1 120px; overflow: hidden; contain: size; mask: linear-gradient(#000 75%, #0000); }

.radio li {
  display: flex;
  gap: 8px;
  margin-block-end: 5px;
  color: var(--verdict);
  font-size: 0.8rem;
  line-height: 1.3;
}

.radio time { color: var(--muted-foreground); font-variant-numeric: tabular-nums; }

.chart { background: var(--card); }
#chart { display: block; width: 100%; aspect-ratio: 2; }

/* The zoom buttons go in a space at the end of the legend, where they hide none of the chart. */
.chart .zoomable-buttons { inset-block: calc(100% + 6px) auto; }

.legend {
  display: flex;
  flex-wrap: wrap;
  place-content: center;
  gap: 2px 18px;
  min-height: 44px;
  margin: 0;
  padding: 8px 120px 8px 14px;
  background: #fbf7ea;
  color: #3d3a32;
  font-size: 0.8rem;
  list-style: none;
}

.legend b { margin-inline-end: 5px; }
.replay { display: flex; align-items: center; gap: 12px; padding: 14px 16px 0; }
.replay span { flex: 0 0 10em; font-variant-numeric: tabular-nums; }
.replay input { flex: 1; min-width: 0; }

.account {
  display: grid;
  grid-template-columns: repeat(auto-fit, minmax(150px, 1fr));
  gap: 10px;
  margin: 0;
  padding: 16px;
}

.account div { display: block; }
.account dd { margin: 0; font-size: 1.5rem; font-weight: 700; }

aside .sailings {
  background: none;
  display: grid;
  flex: 1 1 300px;
  grid-template: minmax(0, 1fr) 26px / minmax(0, 1fr);
  padding: 0;
  contain: size;
}

.sailings .more {
  align-content: center;
  border-radius: var(--radius);
  background: var(--accent);
  color: #8fd3e8;
  font-size: 0.8rem;
  text-align: center;
}

.sailings span[data-verdict] { color: var(--verdict); }
.sailings .link { margin-inline-start: 8px; }
.sailings .link[aria-pressed="true"] { color: #ffc247; font-weight: 700; }

.stars { color: #ffc247; letter-spacing: 2px; }
.stars .unearned { opacity: 0.22; }
.primary .stars { color: inherit; }
.result .stars { font-size: 1.7rem; }
.result h2 { font-size: 1.25rem; }
.result .row { margin-block: 10px 8px; }

.menu { width: min(570px, 100vw - 24px); max-width: none; }
.menu::backdrop { background: #06121a33; backdrop-filter: none; }

.menu svg {
  flex: none;
  width: 100%;
  height: auto;
  border-radius: 8px;
  font-size: 14px;
  font-weight: 600;
}

.menu h2 { font: 700 1.6rem var(--font-heading); }
.menu dl.shortcuts { display: block; columns: 2; column-gap: 28px; }
.menu ul { padding-inline-start: 1.1em; }
.levels { margin-block: 18px 10px; display: grid; grid-template-columns: repeat(3, 1fr); gap: 8px; }

.levels button {
  display: flex;
  flex-direction: column;
  gap: 2px;
  height: auto;
  padding: 10px 4px;
  white-space: normal;
}

.levels b { font: 700 1.05rem var(--font-heading); }
.way-back { display: flex; flex-wrap: wrap; align-items: center; gap: 4px 12px; }

@media (width < 900px) {
  .board { grid-template-columns: minmax(0, 1fr); }
  .radio { flex-basis: 220px; }
  aside .sailings { min-height: 430px; }

  /* At the end of a season, its result comes before the chart. */
  aside:has(.result) { display: contents; }
  .result { order: -1; }
}

/* On a phone the maps stand on end, and leave a margin by which to scroll the page. */
@media (width < 600px) and (orientation: portrait) {
  .game > header { gap: 0 8px; padding-block: 4px; }
  .game > header h1 { flex: 1 1 60%; order: -2; font-size: 1.15rem; }
  .game > header > button { order: -1; }
  .map { width: min(100% - 32px, (100svh - 110px) / 2); margin: 0 auto 10px; aspect-ratio: 1 / 2; }
  .map canvas, #section { border-radius: var(--radius); }
  #section { aspect-ratio: 2.4; }
  #chart { aspect-ratio: 1 / 2; }
  .levels b { font-size: 0.9rem; }
}
