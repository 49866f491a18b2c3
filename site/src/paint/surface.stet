// A canvas that's drawn on in the picture's own units, whatever its size on the screen.
import browser
import math { pi, tau }
import ../rules/point { Point }

pub data Spot { x: F64, y: F64 }
pub Spot is vector

pub fn Spot.new(x: F64, y: F64) -> Spot { Spot { x, y } }

// A map's units are meters.
pub fn on_map(place: Point) -> Spot {
  (x, y) = place.in_meters()
  Spot { x, y }
}

pub fn polar(angle: F64, length: F64) -> Spot { Spot(angle.cos(), angle.sin()) * length }

// A number from 0 to 1 that looks random, but is the same each time.
pub fn scatter(a: Int, b: Int) -> F64 {
  ((F64(a) * 12.9898 + F64(b) * 78.233).sin() * 43758.5453).floor_mod(1.0)
}

// On a phone the style sheet makes a map taller than it's wide. It's then drawn a quarter turn
// clockwise, with the glacier at the top.
pub fn is_tall(width: F64, height: F64) -> Bool { height > width }

// `pixel` is the size of one CSS pixel in those units, `span` that of the longer side, and
// `breadth` that of the shorter.
pub data Surface {
  pen: CanvasRenderingContext2D,
  pixel: F64,
  span: F64,
  breadth: F64,
  is_turned: Bool,
}

// Wipes the canvas, and makes its longer side `span` units. Returns none if it has no size.
pub fn Surface.fit(canvas: HTMLCanvasElement, span: F64, detail: F64 = 1.0) -> Surface? {
  (width, height) = (F64(canvas.client_width), F64(canvas.client_height))
  if width == 0.0 or height == 0.0 { return none }
  density = max(min(window.device_pixel_ratio, 2.0), detail)
  (columns, rows) = ((width * density).to_int_clamped(), (height * density).to_int_clamped())
  if canvas.width != columns { canvas.width = columns }
  if canvas.height != rows { canvas.height = rows }

  pen = try canvas.get_context("2d")
  pen.reset_transform()
  pen.clear_rect(0, 0, columns, rows)
  if is_tall(width, height) {
    pen.translate(columns, 0)
    pen.rotate(pi / 2.0)
  }

  scale = F64(max(columns, rows)) / span
  pen.scale(scale, scale)
  pen.line_cap = :round
  pen.line_join = :round
  pixel = span / max(width, height)
  Surface {
    pen,
    pixel,
    span,
    breadth: min(width, height) * pixel,
    is_turned: is_tall(width, height),
  }
}

pub fn Surface.trace(self, spots: [Spot]) {
  for i, spot in spots {
    if i == 0 { @pen.move_to(spot.x, spot.y) } else { @pen.line_to(spot.x, spot.y) }
  }
}

pub fn Surface.fill(self, corners: [Spot], color: Str) {
  @pen.begin_path()
  @trace(corners)
  @pen.fill_style = color
  @pen.fill()
}

pub fn Surface.erase(self, corners: [Spot]) {
  @pen.global_composite_operation = :destination_out
  @fill(corners, "black")
  @pen.global_composite_operation = :source_over
}

// A loop that's inside another one is a hole in it.
pub fn Surface.fill_loops(self, loops: [List<Spot>], color: Str) {
  @pen.begin_path()
  for corners in loops { @trace(corners) }
  @pen.fill_style = color
  @pen.fill(CanvasFillRule.evenodd)
}

pub fn Surface.box(self, x: F64, y: F64, width: F64, height: F64, color: Str) {
  @pen.fill_style = color
  @pen.fill_rect(x, y, width, height)
}

// Fills the whole span between two heights, fading from one color to another.
pub fn Surface.wash(self, top: F64, bottom: F64, top_color: Str, bottom_color: Str) {
  colors = @pen.create_linear_gradient(0, top, 0, bottom)
  colors.add_color_stop(0, top_color)
  colors.add_color_stop(1, bottom_color)
  @pen.fill_style = colors
  @pen.fill_rect(0, top, @span, bottom - top)
}

pub fn Surface.disc(self, center: Spot, radius: F64, color: Str) {
  @pen.begin_path()
  @pen.arc(center.x, center.y, radius, 0, tau)
  @pen.fill_style = color
  @pen.fill()
}

// Outlines the shape that was last drawn. Widths and dashes are in pixels.
pub fn Surface.outline(self, color: Str, width: F64 = 1.0, dash: F64 = 0.0) {
  @pen.stroke_style = color
  @pen.line_width = width * @pixel
  if dash > 0.0 { @pen.set_line_dash([dash * @pixel, (3.0 + width) * @pixel]) }
  @pen.stroke()
  if dash > 0.0 { @pen.set_line_dash(List<F64>()) }
}

pub fn Surface.line(self, spots: [Spot], color: Str, width: F64 = 1.0, dash: F64 = 0.0) {
  @pen.begin_path()
  @trace(spots)
  @outline(color, width: width, dash: dash)
}

pub fn Surface.ring(
  self,
  center: Spot,
  radius: F64,
  color: Str,
  width: F64 = 1.0,
  dash: F64 = 0.0,
) {
  @pen.begin_path()
  @pen.arc(center.x, center.y, radius, 0, tau)
  @outline(color, width: width, dash: dash)
}

// Runs `draw` with the origin at `center`, and the x axis along `angle`.
pub fn Surface.placed(self, center: Spot, angle: F64, draw: fn()) {
  @pen.save()
  @pen.translate(center.x, center.y)
  @pen.rotate(angle)
  draw()
  @pen.restore()
}

// Runs `draw` in pixels round `center`, the right way up even if the map is turned.
pub fn Surface.upright(self, center: Spot, draw: fn()) {
  @placed(center, if @is_turned { -pi / 2.0 } else { 0.0 }, () => {
    @pen.scale(@pixel, @pixel)
    @pen.text_align = :center
    @pen.text_baseline = :middle
    draw()
  })
}

// Runs `draw` on a surface whose units are pixels from the canvas's top left corner.
pub fn Surface.in_pixels(self, draw: fn(Surface)) {
  screen = Surface {
    pen: @pen,
    pixel: 1.0,
    span: @span / @pixel,
    breadth: @breadth / @pixel,
    is_turned: false,
  }

  @upright(Spot(0.0, if @is_turned { @breadth } else { 0.0 }), () => draw(screen))
}

pub fn Surface.faded(self, opacity: F64, draw: fn()) {
  @pen.global_alpha = opacity.clamp(0.0, 1.0)
  draw()
  @pen.global_alpha = 1
}

pub fn Surface.with_shadow(self, draw: fn()) {
  @pen.save()
  @pen.shadow_color = "#0a1a2466"
  @pen.shadow_blur = 7
  @pen.shadow_offset_x = 2
  @pen.shadow_offset_y = 2
  draw()
  @pen.restore()
}

pub const plain_font = "bold 11px Arial, sans-serif"
pub const place_font = "italic 13px Georgia, serif"

pub const dark_ink = "#14202a"

// `most` is the width in pixels that the text is squeezed into, if it's wider.
pub fn Surface.label(
  self,
  text: Str,
  center: Spot,
  color: Str,
  font: Str = plain_font,
  most: F64? = none,
) {
  @upright(center, () => {
    @pen.font = font
    @pen.fill_style = color
    @pen.fill_text(text, 0, 0, max_width: most)
  })
}

// A label with a dark edge, which can be read over anything.
pub fn Surface.caption(
  self,
  text: Str,
  center: Spot,
  color: Str,
  font: Str = plain_font,
  most: F64? = none,
) {
  @upright(center, () => {
    @pen.font = font
    @pen.line_width = 3
    @pen.stroke_style = "#0b2638cc"
    @pen.stroke_text(text, 0, 0, max_width: most)
  })

  @label(text, center, color, font: font, most: most)
}

// Its width and height are in pixels.
pub fn Surface.pill(self, center: Spot, width: F64, height: F64, color: Str) {
  @upright(center, () => {
    @pen.begin_path()
    @pen.round_rect(-width / 2.0, -height / 2.0, width, height, height / 2.0)
    @pen.fill_style = color
    @pen.fill()
  })
}

// Dark text on a colored pill.
pub fn Surface.tag(self, text: Str, center: Spot, color: Str) {
  @pen.font = plain_font
  @pill(@below(center, -0.5 * @pixel), @pen.measure_text(text).width + 12.0, 16.0, color)
  @label(text, center, dark_ink)
}

// Returns the spot that's this much further down the screen.
pub fn Surface.below(self, spot: Spot, distance: F64) -> Spot {
  spot + if @is_turned { Spot(distance, 0.0) } else { Spot(0.0, distance) }
}
