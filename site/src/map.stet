// The fjord from above.
import browser
import ./game
import ./helm
import ./paint/aim_tag { AimTag }
import ./paint/labels { Labels }
import ./paint/lettering
import ./paint/plans
import ./paint/scene
import ./paint/scenery
import ./paint/surface { Surface, is_tall }
import ./picking { Pointer }
import ./rules/fjord
import ./rules/point { Point, centimeters }

// Worked out as the page opens, since it would be a large constant to download.
pub live ledges = scenery.ledge_outlines()

live tag_at_aim: AimTag? = if helm.plan is some(plan) { AimTag.of(plan) } else { none }

// Whether the map was last drawn on end, with the glacier at the top.
var is_turned = false

// Returns the step in the fjord that goes this many centimeters right and down the screen.
pub fn step_on_screen(right: Int, down: Int) -> Point {
  if @is_turned { Point { x: down, y: -right } } else { Point { x: right, y: down } }
}

fn paint_scenery(canvas: HTMLCanvasElement) {
  scenery.paint(Surface.fit(canvas, fjord.length) else return, @ledges)
}

// A canvas is wiped when the browser restarts its graphics.
fn keep_scenery_painted(canvas: HTMLCanvasElement) {
  ResizeObserver(_ => paint_scenery(canvas)).observe(canvas)
  canvas.on_contextrestored(_ => paint_scenery(canvas))
}

fn animate(canvas: HTMLCanvasElement) {
  loop {
    _ = await Window.next_frame()
    surface = Surface.fit(canvas, fjord.length) else continue
    @is_turned = surface.is_turned
    paint_frame(surface, (Size(canvas.client_width), Size(canvas.client_height)))
  }
}

fn paint_frame(surface: Surface, size: (Size, Size)) {
  if helm.plan is some(plan) { plans.paint_chosen(surface, @ledges, plan) }
  if helm.hovered is some(berg)
      and berg != helm.chosen
      and game.lookout.on(berg.id) is some(outlook) {
    plans.paint_drift(surface, berg, outlook)
  }

  plans.paint_orders(surface, game.season, game.lookout)
  scene.paint(surface, game.season, game.lookout, game.now)
  if helm.plan is some(plan) { plans.paint_aim(surface, plan) }
  labels = Labels(size, game.season, game.lookout, helm.chosen?.id, game.now, aim: @tag_at_aim)
  lettering.paint(surface, labels)
}

fn pointer_of(event: PointerEvent) -> Pointer {
  pixel = fjord.length / max(event.width, event.height)
  (along, across) = if is_tall(event.width, event.height) {
    (event.y, event.width - event.x)
  } else {
    (event.x, event.y)
  }

  slack = centimeters(pixel * if event.touch { 16.0 } else { 7.0 })
  Pointer { id: event.id, place: Point.from_meters(along * pixel, across * pixel), slack }
}

pub view FjordMap() {
  <div class="map" class.over-berg={helm.hovered is not none} class.aiming={helm.aim is not none}>
    <canvas id="scenery" aria-hidden="true" on.mount={keep_scenery_painted(element)}></canvas>
    <canvas
      id="scene"
      tabindex="-1"
      role="img"
      aria-label="The fjord from above, with {game.season.ice.bergs.size.with_noun("iceberg")}"
      on.mount={await animate(element)}
      on.pointerdown={if event.button == 0 { helm.pointer_down(pointer_of(event)) }}
      on.pointermove={helm.pointer_move(pointer_of(event))}
      on.pointerup={helm.pointer_up(pointer_of(event))}
      on.pointercancel={helm.pointer_lost(event.id)}
      on.pointerleave={helm.pointer_lost(event.id)}
      on.contextmenu.prevent={helm.let_go()}
    ></canvas>
    if game.is_paused { <p class="paused">"Paused. You can still give orders."</p> }
  </div>
}
