import ./season_helpers { seal_bank }

// Drops in one berg, and returns the ice and all that was seen after this many hours.
fn follow(
  units: Units,
  posture: Posture,
  x: F64,
  y: F64,
  hours: Int,
  seed: Int = 1,
) -> (Ice, List<Sighting>) {
  var ice = Ice(), rng = random.new(seed), seen = List<Sighting>()
  _ = ice.add(units, posture, Point.from_meters(x, y), edit rng)
  for minute in 0..hours * 60 { seen.append(ice.pass_minute(minute, Map(), edit rng)) }
  (ice, seen)
}

test "a berg that passes the mouth has gone to sea, less what melted on the way" {
  (ice, seen) = follow(1000, :flat, 3880.0, 1000.0, 3)
  expect seen.map(it => it.change) == [:went_to_sea]
  expect (ice.received, ice.in_fjord(), ice.melted, ice.gone_to_sea) == (1000, 0, 12, 988)
}

test "the last of a berg counts as melted" {
  (ice, seen) = follow(27, :flat, 1000.0, 1000.0, 4)
  expect seen.map(it => it.change) == [:melted]
  expect ice.bergs.is_empty() and ice.melted == 27
}

test "a grounded berg floats off when it has melted enough" {
  (_, seen) = follow(1060, :tilted, 2300.0, 630.0, 6)
  expect seen[0].change == :refloated and seen[0].berg.draft() == 70
}

test "a berg that drifts onto a shoal is seen to ground" {
  (_, seen) = follow(1500, :flat, 1400.0, 660.0, 6)
  expect seen.map(it => it.change) == [:grounded]
}

test "melting makes a large berg both split and roll, and each piece has its own number" {
  (ice, seen) = follow(2500, :upright, 1500.0, 1000.0, 120, seed: each(1..4))
  expect seen.any(it => it.change is :split(_)) and seen.any(it => it.change is :rolled(_))
  expect Set.of(ice.bergs.map(berg => berg.id)).size == ice.bergs.size
  expect ice.in_fjord() + ice.melted + ice.gone_to_sea == 2500
}

test "a berg that breaks up on a shoal never reaches deeper there, and nor do its pieces" {
  var ice = Ice(), rng = random.new(each(1..4)), splits = 0
  var berg = ice.add(2000, each(Posture.flat, Posture.tilted), seal_bank, edit rng)
  for minute in 0..72 * 60 {
    seen = ice.pass_minute(minute, Map(), edit rng)
    for sighting in seen.filter(it => it.berg.id == berg.id) {
      :split(piece) = sighting.change else continue
      expect sighting.berg.draft() < berg.draft() and piece.draft() < berg.draft()
      expect piece.place == berg.place or not piece.is_aground()
      splits += 1
    }

    later = ice.find(berg.id) else panic("it has gone")
    expect later.place == berg.place and later.draft() <= berg.draft()
    berg = later
  }

  expect splits > 0
}
