// Drops in one berg, and returns the ice and all that was seen after this many hours.
fn follow(
  units: Units,
  posture: Posture,
  x: F64,
  y: F64,
  hours: Int,
  seed: Int = 1,
) -> (Ice, List<Sighting>) {
  var ice = Ice(), rng = random.new(seed), seen = List<Sighting>()
  _ = ice.add(units, posture, Point.from_meters(x, y), edit rng)
  for minute in 0..hours * 60 { seen.append(ice.pass_minute(minute, Map(), edit rng)) }
  (ice, seen)
}

test "a berg that passes the mouth has gone to sea, less what melted on the way" {
  (ice, seen) = follow(1000, :flat, 3880.0, 1000.0, 3)
  expect seen.map(it => it.change) == [:went_to_sea]
  expect (ice.received, ice.in_fjord(), ice.melted, ice.gone_to_sea) == (1000, 0, 12, 988)
}

test "the last of a berg counts as melted" {
  (ice, seen) = follow(27, :flat, 1000.0, 1000.0, 4)
  expect seen.map(it => it.change) == [:melted]
  expect ice.bergs.is_empty() and ice.melted == 27
}

test "a grounded berg floats off when it has melted enough" {
  (_, seen) = follow(1060, :tilted, 2300.0, 630.0, 6)
  expect seen[0].change == :refloated and seen[0].berg.draft() == 70
}

test "a berg that drifts onto a shoal is seen to ground" {
  (_, seen) = follow(1500, :flat, 1400.0, 660.0, 6)
  expect seen.map(it => it.change) == [:grounded]
}

test "melting makes a large berg both split and roll, and each piece has its own number" {
  (ice, seen) = follow(2500, :upright, 1500.0, 1000.0, 120, seed: each(1..4))
  expect seen.any(it => it.change is :split(_)) and seen.any(it => it.change is :rolled(_))
  expect Set.of(ice.bergs.map(berg => berg.id)).size == ice.bergs.size
  expect ice.in_fjord() + ice.melted + ice.gone_to_sea == 2500
}
