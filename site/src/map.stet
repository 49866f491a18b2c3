// The fjord from above.
import browser
import ./game
import ./paint/scene
import ./paint/scenery
import ./paint/surface { Surface }
import ./rules/fjord

// Worked out as the page opens, since it would be a large constant to download.
pub live ledges = scenery.ledge_outlines()

fn paint_scenery(canvas: HTMLCanvasElement) {
  scenery.paint(Surface.fit(canvas, fjord.length) else return, @ledges)
}

fn animate(canvas: HTMLCanvasElement) {
  loop {
    _ = await Window.next_frame()
    scene.paint(
      Surface.fit(canvas, fjord.length) else continue,
      game.season,
      game.lookout,
      game.now,
    )
  }
}

pub view FjordMap() {
  <div class="map">
    <canvas
      id="scenery"
      aria-hidden="true"
      on.mount={ResizeObserver(_ => paint_scenery(element)).observe(element)}
    ></canvas>
    <canvas
      id="scene"
      role="img"
      aria-label="The fjord from above, with {game.season.ice.bergs.size.with_noun("iceberg")}"
      on.mount={await animate(element)}
    ></canvas>
  </div>
}
