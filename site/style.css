@import "stet/look";

@palette { color: #3aa6c9 }

:root {
  --font-heading: Georgia, serif;
  --radius: 10px;
}

body { background: #0a1822; }

.game {
  max-width: 1900px;
  margin-inline: auto;
  padding: 0 16px 16px;
}

h1 { font-size: 1.35rem; white-space: nowrap; }
h1 i { color: #8fd3e8; font-weight: 400; }

.map {
  position: relative;
  aspect-ratio: 2;
}

.map canvas {
  position: absolute;
  width: 100%;
  height: 100%;
}
