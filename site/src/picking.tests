test "clicks in one place choose each berg in turn, let go, and begin again" {
  var round = Round(), chosen: Int? = none
  in_turn: List<Int?> = [9, 33, 11, none, 9]
  for berg in in_turn {
    chosen = round.click([9, 33, 11], chosen)
    expect chosen == berg
  }
}

test "a click in another place takes the nearest, though the chosen berg reaches there too" {
  var round = Round()
  expect round.click([11], none) == 11
  expect round.click([9, 11, 33], 11) == 9
}

test "a click on a berg that was chosen by a key goes on to the next" {
  var round = Round()
  expect round.click([9, 33], 9) == 33
}
