// The fjord from the side.
import browser
import ./game
import ./helm
import ./paint/section
import ./paint/surface { Surface }
import ./rules/fjord

fn animate(canvas: HTMLCanvasElement) {
  loop {
    _ = await Window.next_frame()
    surface = Surface.fit(canvas, fjord.length) else continue
    section.paint(surface, game.season.ice.bergs, helm.in_focus, game.now)
  }
}

pub view SideView() {
  <canvas
    id="section"
    role="img"
    aria-label="The fjord from the side. The top 25 m flow out to sea, and the water below creeps inland."
    on.mount={await animate(element)}
  ></canvas>
}
