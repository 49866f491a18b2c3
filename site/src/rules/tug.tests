import ./season_helpers { place_at }

test "a heavy berg is slower to tow" {
  light = Berg { id: 1, ice: 64, posture: :flat, place: Point {} }
  expect pull_on(light, place_at(500.0, 0.0)).x == 900
  expect pull_on(Berg { ..light, ice: 1728 }, place_at(500.0, 0.0)).x == 500
}

test "from anywhere, a tug gets home over the water at its usual speed" {
  name = each(Name.puffin, Name.walrus)
  for x in 300..=4100 by 50 {
    for y in 100..=1900 by 100 {
      var tug = Tug { name, place: fjord.off_the_rocks(place_at(F64(x), F64(y))) }

      meters = tug.place.distance_to(tug.name.berth()) / meter
      tug.turn_for_home()
      expect tug.run_home is some(minutes) and (minutes * 17 - meters).abs() <= 17
      while tug.run_home is some(minutes) and minutes > 0 {
        last_place = tug.place
        tug.head_home(minutes)

        // The shore may nudge it a little further than its own 17 m.
        expect fjord.is_water(tug.place) and tug.place.distance_to(last_place) <= 19 * meter
      }

      expect tug.place == tug.name.berth()
    }
  }
}
