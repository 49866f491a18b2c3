@import "stet/look";

@palette { color: #3aa6c9 }

:root {
  --font-heading: Georgia, serif;
  --radius: 10px;
}

html, body, .game { background: #0a1822; }

.game {
  max-width: 1900px;
  margin-inline: auto;
  padding: 0 16px 16px;
}

.game > header {
  display: flex;
  flex-wrap: wrap;
  align-items: center;
  gap: 4px 20px;
  padding-block: 10px;
}

.time { display: flex; align-items: center; gap: 4px; margin-inline-start: auto; }
.time [aria-pressed="true"] { background: #ffc247; color: #14202a; }
.clock { margin: 0 8px 0 0; color: var(--muted-foreground); white-space: nowrap; }

.clock b {
  margin-inline-start: 6px;
  color: var(--foreground);
  font-size: 1.3rem;
  font-variant-numeric: tabular-nums;
}

h1 { margin: 0; font-size: 1.35rem; white-space: nowrap; }
h1 i { color: #8fd3e8; font-weight: 400; }

.map {
  position: relative;
  aspect-ratio: 2;
}

.map canvas {
  position: absolute;
  width: 100%;
  height: 100%;
}

#section { display: block; width: 100%; aspect-ratio: 4000 / 820; }
#scene { touch-action: none; }
.over-berg { cursor: grab; }
.aiming { cursor: crosshair; }

/* The stage is as wide as it can be with both of its pictures in the window. */
.board {
  display: grid;
  grid-template-columns: minmax(0, max(560px, (100dvh - 76px) * 1.42)) minmax(270px, 1fr);
  align-items: start;
  gap: 14px;
}

.stage { overflow: hidden; border-radius: var(--radius); }

aside { display: flex; flex-direction: column; gap: 10px; }
aside section { padding: 10px 14px; border-radius: var(--radius); background: #112635; }
aside :is(ul, ol, p, dl, dd) { margin: 0; padding: 0; list-style: none; }

aside h2 {
  margin: 0 0 4px;
  color: #8fd3e8;
  font-size: 1rem;
}

.tugs li { display: flex; align-items: center; gap: 8px; min-height: 26px; }
.tugs b { width: 3.4em; }
.tugs button { margin-inline-start: auto; }
