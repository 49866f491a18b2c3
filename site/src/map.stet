// The fjord from above.
import browser
import ./paint/scenery
import ./paint/surface { Surface }
import ./rules/fjord

// Worked out as the page opens, since it would be a large constant to download.
pub live ledges = scenery.ledge_outlines()

fn paint_scenery(canvas: HTMLCanvasElement) {
  scenery.paint(Surface.fit(canvas, fjord.length) else return, @ledges)
}

pub view FjordMap() {
  <div class="map">
    <canvas
      id="scenery"
      aria-hidden="true"
      on.mount={ResizeObserver(_ => paint_scenery(element)).observe(element)}
    ></canvas>
  </div>
}
