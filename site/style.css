@import "stet/look";

@palette { color: #3aa6c9 }

:root {
  --font-heading: Georgia, serif;
  --radius: 10px;
}

html, body, .game { background: #0a1822; }

.game {
  max-width: 1900px;
  margin-inline: auto;
  padding: 0 16px 16px;
}

.game > header {
  display: flex;
  flex-wrap: wrap;
  align-items: center;
  gap: 4px 20px;
  padding-block: 10px;
}

.time { display: flex; align-items: center; gap: 4px; margin-inline-start: auto; }
.time [aria-pressed="true"] { background: #ffc247; color: #14202a; }
.clock { margin: 0 8px 0 0; color: var(--muted-foreground); white-space: nowrap; }

.clock b {
  margin-inline-start: 6px;
  color: var(--foreground);
  font-size: 1.3rem;
  font-variant-numeric: tabular-nums;
}

h1 { margin: 0; font-size: 1.35rem; white-space: nowrap; }
h1 i { color: #8fd3e8; font-weight: 400; }

.map {
  position: relative;
  aspect-ratio: 2;
}

.map canvas {
  position: absolute;
  width: 100%;
  height: 100%;
}
