import ../rules/calendar { day, hour }
import ../rules/forecast { Cost }
import ../rules/season_helpers { anvil, place_at, run_to, season_at }
import ./aim_tag { fuel_notes }

const laptop: (Size, Size) = (964, 482)

// The map in windows 320, 390, 560 and 1280 wide.
const sizes: List<(Size, Size)> = [(229, 458), (326, 652), (528, 264), laptop]

fn labels_for(season: Season, size: (Size, Size), chosen: Int? = none) -> Labels {
  Labels(size, season, Lookout(season), chosen, F64(season.minute))
}

// Returns what the pills say, such as "13 16:00".
fn Labels.pills(self) -> List<Text> {
  @all.filter_map(label => {
    :pill(number, _) = label.look else return none
    some(Text("{number} {label.words}".trim()))
  })
}

test "a berg has its number if it's tagged, under orders or chosen, and otherwise just its draft" {
  var season = Season(:thaw, 1)
  expect labels_for(season, laptop).pills() == ["1 11:00", "2 11:00"]
  season.order_tow(2, anvil)
  labels = labels_for(season, laptop, chosen: 6)
  expect labels.pills() == ["1 11:00", "2", "6"]

  // Berg 5 has just been reported aground.
  expect labels.all.filter(label => label.look is :caption(_)).map(label => label.words)
    == ["Aground", "25 m", "142 m", "44 m", "123 m", "16 m"]
}

test "a berg in the lane has its number, though it will be gone before the next sailing" {
  season = season_at(:surge, 2, 3 * day + 10 * hour + 20)
  expect season.ice.bergs.filter(blocks_lane).map(berg => berg.id) == [33, 49, 52]
  pills = labels_for(season, laptop).pills()
  expect pills[..2] == ["33 11:00", "52 11:00"] and pills.has("49")
}

test "the berg that will hold the 16:00 and the one that will cancel it both have number and tag" {
  season = season_at(:thaw, 44, 2 * day + 13 * hour)
  expect labels_for(season, laptop).pills().filter(it => it.ends_with("16:00"))
    == ["13 16:00", "30 16:00"]
}

fn pixels_of(box: Box) -> List<(Int, Int)> {
  List.filled_by(box.width * box.height, i => (box.left + i % box.width, box.top + i / box.width))
}

test "in any crowd, on any map, every tag is shown, and no pixel belongs to two labels" {
  set_time_limit(180s)
  var season = Season(:surge, 2), tags_seen = 0
  for minute in 10 * hour + 20..7 * day by 12 * hour {
    run_to(edit season, minute)
    var all_ordered = copy season
    for berg in season.ice.bergs { all_ordered.order_tow(berg.id, place_at(2300.0, 1000.0)) }

    // The longest words that an aim can have, right on top of another berg.
    aim = AimTag {
      heading: Line { words: "Delays the 11:00. Blocks the 16:00", color: "" },
      notes: fuel_notes(Cost { liters: 2160, is_broken_off: true, waits_for_fuel: true }),
      berg: season.ice.bergs[0],
    }

    for shown in [season, all_ordered] {
      lookout = Lookout(shown)
      tags = shown.ice.bergs.filter_map(
        berg => some("{berg.id} {time_of_day(try lookout.threat(shown, berg))}")
      )
      tags_seen += tags.size
      for size in sizes {
        labels = Labels(size, shown, lookout, none, F64(minute), aim: aim)
        expect labels.pills().filter(it => it.has(':')) == [aim.heading.words] + tags
        expect labels.pills().size > shown.fleet.orders.size
        expect labels.all.count(label => label.look is :gauge(_, _)) == 2
        pixels = labels.all.flat_map(label => pixels_of(label.box))
        expect Set.of(pixels).size == pixels.size
        expect pixels.all(((x, y)) => 0 <= x < size.0 and 0 <= y < size.1)
      }
    }
  }

  expect tags_seen > 100
}

test "a tag is kept even on a map that has no room for it" {
  expect labels_for(Season(:thaw, 1), (40, 20)).pills() == ["1 11:00", "2 11:00"]
}
