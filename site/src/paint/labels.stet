// The map's numbers, tags, drafts, gauges and other words, laid out together so that none covers
// another. Places here are in pixels from the map's top left corner, whichever way it stands.
// lettering.stet paints them.
import ../rules/berg { Berg }
import ../rules/calendar { time_of_day }
import ../rules/ferry { blocks_lane }
import ../rules/fjord
import ../rules/forecast { Lookout }
import ../rules/fuel { tank_size }
import ../rules/season { Season }
import ./aim_tag { AimTag, Line }
import ./atmosphere
import ./bergs { reach_of }
import ./boats
import ./layout { Box, Layout }
import ./scene { alarm_color, center_of, center_of_tug }
import ./surface { Spot, is_tall, on_map }

pub const pill_height = 16
const caption_height = 12
const aim_mark_width = 10
const gauge_width = 30
const gauge_height = 10

// Half of a tug's length as it's drawn, in meters.
const tug_radius = 44.0

// Where the style sheet puts the notice of a pause.
const pause_notice = Box { left: 10, top: 10, width: 240, height: 26 }

// What a label is about.
pub data Circle { center: Spot, radius: F64 }

// A pill has a berg's number, words or both, and a stem to its subject. A note is a further line
// under one. A caption is bare words. A gauge shows the share of a tug's tank that's full.
pub type Look =
  | pill(number: Text, subject: Circle)
  | note
  | caption(opacity: F64)
  | gauge(share: F64, subject: Circle)

pub data Label { look: Look, words: Text, color: Text, box: Box }

pub type Labels { layout: Layout, pub readonly all: List<Label> = [] }

// The map is this many pixels wide and high. Each label gets the best place that's left, so the
// aim's words come first, being the widest, and the drafts come last.
pub fn Labels.new(
  size: (Size, Size),
  season: Season,
  lookout: Lookout,
  chosen: Int?,
  now: F64,
  aim: AimTag? = none,
) -> Labels {
  var labels = Labels { layout: Layout(size.0, size.1) }
  labels.layout.keep_clear(pause_notice)
  if aim is some(tag) { labels.add_aim(tag) }
  labels.add_numbers(season, lookout, chosen, now)

  // Only a pill may cover a shoal's name.
  for shoal in fjord.shoals {
    labels.layout.keep_clear(
      box_at(labels.on_screen(Spot(shoal.x, shoal.y)), 7 * shoal.name.size, caption_height)
    )
  }

  labels.add_splash_words(season, now)
  labels.add_drafts(season, now)
  labels
}

// Its lines share one place, so that they stay together.
fn Labels.add_aim(edit self, tag: AimTag) {
  circle = @circle_at(on_map(tag.berg.place), tag.berg.radius_in_meters())
  @layout.keep_clear(box_at(circle.center, aim_mark_width, aim_mark_width))

  // It stands further off than a berg's tag does, so that a finger doesn't hide it.
  subject = Circle { ..circle, radius: circle.radius + 10.0 }
  lines = [tag.heading] + tag.notes
  widest = lines.map(line => part_width(line.words)).max() else 0
  block = @place_near(subject, widest, lines.size * (pill_height + 1) - 1)
  for i, line in lines {
    Line { words, color } = line
    width = part_width(words)
    (left, top) = (block.left + (widest - width) / 2, block.top + i * (pill_height + 1))
    look: Look = if i == 0 { :pill("", subject) } else { :note }
    @all.push(Label { look, words, color, box: Box { left, top, width, height: pill_height } })
  }
}

fn Labels.add_numbers(edit self, season: Season, lookout: Lookout, chosen: Int?, now: F64) {
  numbered = season.ice.bergs
    .map(berg => (berg, lookout.threat(season, berg)))
    .filter(((berg, threat)) => {
      threat is not none
        or blocks_lane(berg)
        or season.fleet.orders.has(berg.id)
        or berg.id == chosen
    })

  // The labels from here on keep off each berg that has a number, and the tug that's roping it. An
  // aim's lines already have their place, and may hide one.
  for (berg, _) in numbered {
    circle = @circle_of(berg, season, now)
    across = Size((2.0 * circle.radius).to_int_clamped())
    @layout.keep_clear(box_at(circle.center, across, across))
    if season.fleet.tug_on(berg.id) is some(tug) and tug.is_alongside() {
      @layout.keep_clear(box_at(@on_screen(on_map(tug.place)), 10, 10))
    }
  }

  // The gauges go before the pills, since they have no number to say what they belong to.
  @add_gauges(season, now)

  // In a crowd, the bare numbers can use the gaps that the wider tags leave.
  for (berg, threat) in numbered.sorted_by(((_, threat)) => threat is none) {
    color = alarm_color(berg, threat) else "#ffffff"
    @add_pill("{berg.id}", threat.map(time_of_day) else "", color, @circle_of(berg, season, now))
  }
}

fn Labels.add_gauges(edit self, season: Season, now: F64) {
  for tug in season.fleet.tugs {
    subject = @circle_at(center_of_tug(tug, season, now), tug_radius)
    look: Look = :gauge(F64(tug.fuel) / F64(tank_size), subject)
    box = @place_near(subject, gauge_width, gauge_height)
    @all.push(Label { look, words: "", color: boats.color_of(tug.name), box })
  }
}

fn Labels.add_pill(edit self, number: Str, words: Str, color: Str, subject: Circle) {
  box = @place_near(subject, part_width(number) + part_width(words), pill_height)
  @all.push(Label { look: :pill(number, subject), words, color, box })
}

// It always gives a place, as near to the subject as there's room, and above if it can.
fn Labels.place_near(edit self, subject: Circle, width: Size, height: Size) -> Box {
  ways = [
    Spot(0.0, -1.0), Spot(0.0, 1.0), Spot(1.0, 0.0), Spot(-1.0, 0.0), Spot(0.8, -0.8),
    Spot(-0.8, -0.8), Spot(0.8, 0.8), Spot(-0.8, 0.8),
  ]

  for further in 0..max(@layout.width, @layout.height) by 6 {
    choices = ways.map(way => box_beside(subject, way, 4.5 + F64(further), width, height))
    if @layout.place(choices) is some(box) { return box }
  }

  // On a map that has no room at all, it covers whatever is above its subject.
  box_beside(subject, ways[0], 4.5, width, height)
}

// A caption that has no room in any of these directions is left out.
fn Labels.add_caption(
  edit self,
  words: Str,
  color: Str,
  subject: Circle,
  ways: [Spot],
  gap: F64,
  opacity: F64 = 1.0,
) {
  choices = ways.map(way => box_beside(subject, way, gap, text_width(words) + 2, caption_height))
  box = @layout.place(choices) else return
  @all.push(Label { look: :caption(opacity), words, color, box })
}

// A berg may roll and float off at once, so those words set out on opposite sides of it.
fn Labels.add_splash_words(edit self, season: Season, now: F64) {
  for splash in atmosphere.splashes(season.logbook.entries, now) {
    way = Spot(0.0, if splash.is_violent { -1.0 } else { 1.0 })
    (circle, gap) = (@circle_at(splash.center, splash.radius), 20.0 + 14.0 * splash.age)
    @add_caption(
      splash.word,
      "#ffffff",
      circle,
      [way, way * -1.0],
      gap,
      opacity: 3.0 - 3.0 * splash.age,
    )
  }
}

// A draft goes south or north of its berg, clear of the chevrons.
fn Labels.add_drafts(edit self, season: Season, now: F64) {
  south = if @is_turned() { Spot(-1.0, 0.0) } else { Spot(0.0, 1.0) }
  for berg in season.ice.bergs {
    if berg.is_aground() or scene.is_roped(berg, season) { continue }
    (draft, circle) = (berg.draft(), @circle_of(berg, season, now))
    @add_caption("{draft} m", reach_of(draft).color, circle, [south, south * -1.0], 4.0)
  }
}

fn Labels.is_turned(self) -> Bool { is_tall(F64(@layout.width), F64(@layout.height)) }

fn Labels.pixels_a_meter(self) -> F64 { F64(max(@layout.width, @layout.height)) / fjord.length }

fn Labels.on_screen(self, spot: Spot) -> Spot {
  scaled = spot * @pixels_a_meter()
  if @is_turned() { Spot(F64(@layout.width) - scaled.y, scaled.x) } else { scaled }
}

// Its center and radius are given in meters.
fn Labels.circle_at(self, center: Spot, radius: F64) -> Circle {
  Circle { center: @on_screen(center), radius: radius * @pixels_a_meter() }
}

fn Labels.circle_of(self, berg: Berg, season: Season, now: F64) -> Circle {
  @circle_at(center_of(berg, season, now), berg.radius_in_meters())
}

fn box_at(center: Spot, width: Size, height: Size) -> Box {
  (left, top) = (center.x - F64(width) / 2.0, center.y - F64(height) / 2.0)
  Box { left: left.round().to_int_clamped(), top: top.round().to_int_clamped(), width, height }
}

fn box_beside(circle: Circle, way: Spot, gap: F64, width: Size, height: Size) -> Box {
  half_box = Spot(way.x * F64(width), way.y * F64(height)) * 0.5
  box_at(circle.center + way * (circle.radius + gap) + half_box, width, height)
}

// About how wide it is in the plain font. Words are squeezed to fit if the browser's font is wider.
fn text_width(text: Str) -> Size {
  text.bytes.sum(letter => if " .:filrt".has(letter) { 4 } else if letter == 'm' { 10 } else { 7 })
}

// How wide a pill's number or its words are, with their margins.
pub fn part_width(text: Str) -> Size {
  if text.is_empty() { 0 } else { text_width(text) + 6 }
}
