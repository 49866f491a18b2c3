import ./point { meter }
import ./season_helpers { mid_channel }

fn through_text(play: Play) -> Play {
  text = json.encode(play.diary() else panic("it's over"))
  Play.resume(json.try_decode<Diary>(text) else panic("it can't be read"))
}

test "a season that's resumed in mid-tow ends with the same tracks and sailings" {
  var play = Play(:thaw, 1)
  for id in [1, 2, 3] { play.give_order(:tow(id, mid_channel)) }
  play.run_to(200)
  expect play.season.fleet.tugs[0].duty() == :towing

  var resumed = through_text(play)
  expect resumed.season.fleet.waiting() == [3]
  for _ in 0..3 * day {
    play.pass_minute()
    resumed.pass_minute()
  }

  expect resumed.season.ferry.log.size == 12 and resumed.diary() is none
  expect resumed.season.logbook == play.season.logbook
}

test "a season that's resumed while a tug runs home goes on just as it would have" {
  hurries = each(false, true)
  var play = Play(:thaw, 1)
  for id in [1, 2, 3] { play.give_order(:tow(id, mid_channel)) }
  play.run_to(150)
  play.give_order(:refuel(:puffin))
  play.run_to(160)
  if hurries { play.give_order(:hurry(:puffin)) }
  play.run_to(165)
  var resumed = through_text(play)
  expect resumed.season.fleet.tugs[0].duty() == :running_home
  expect resumed.season.fleet.tugs[0].is_hurrying == hurries
  play.run_to(day + 200)
  resumed.run_to(day + 200)
  expect (resumed.season.fleet, resumed.season.logbook) == (play.season.fleet, play.season.logbook)
}

type Move =
  | tow(berg: u8, x: u8, y: u8)
  | cast_off(berg: u8)
  | refuel(Name)
  | hurry(Name)
  | wait(minutes: u8)

test "whatever its seed and orders, a diary reads back as the season that wrote it" (
  level: Level,
  seed: Int,
  moves: List<Move>,
) {
  var play = Play(level, seed)
  for move in moves {
    match move {
      :tow(berg, x, y) =>
        play.give_order(:tow(berg % 9, Point { x: Int(x) * 16 * meter, y: Int(y) * 8 * meter }))
      :cast_off(berg) => play.give_order(:cast_off(berg % 9))
      :refuel(tug) => play.give_order(:refuel(tug))
      :hurry(tug) => play.give_order(:hurry(tug))
      :wait(minutes) => play.run_to(min(play.season.minute + minutes % 40, 2 * day))
    }
  }

  resumed = through_text(play)
  expect resumed.diary() == play.diary()
  expect (resumed.season.ice, resumed.season.fleet) == (play.season.ice, play.season.fleet)
}

test "a diary goes on from its own past, and not from other ice, other orders or its future" {
  orders: List<Order> = [Order { minute: 130, command: :cast_off(1) }]
  earlier = Diary { level: :thaw, seed: 1, minute: 200, orders }
  more = orders + [Order { minute: 210, command: :refuel(:puffin) }]
  expect earlier.goes_on_from(earlier)
  expect Diary { ..earlier, minute: 300, orders: more }.goes_on_from(earlier)
  for other in [
    Diary { ..earlier, level: :surge },
    Diary { ..earlier, seed: 2 },
    Diary { ..earlier, minute: 199 },
    Diary { ..earlier, minute: 300, orders: more[1..] },
  ] {
    expect not other.goes_on_from(earlier)
  }
}

fn read_thaw(minute: Int, orders: Str) -> Diary? {
  json.try_decode<Diary>(
    "\{\"level\":\"thaw\",\"seed\":1,\"minute\":{minute},\"orders\":[{orders}]}"
  )
}

test "a diary that no unfinished season could have written can't be read" {
  expect read_thaw(120, "") is not none and read_thaw(4318, `{"minute":130,"berg":1}`) is not none
  for minute in [-5, 119, 4319, Int.max_value()] { expect read_thaw(minute, "") is none }
  for orders in [
    `{"minute":119,"berg":1}`,
    `{"minute":301,"berg":1}`,
    `{"minute":200,"berg":1},{"minute":199,"berg":2}`,
    `{"minute":200,"berg":1,"goal":{"x":9000000000000000000,"y":0}}`,
    `{"minute":200,"berg":1,"goal":{"x":0,"y":-9000000000000000000}}`,
  ] {
    expect read_thaw(300, orders) is none
  }
}

test "a diary with each kind of order reads as it was written, but not with a goal that's too far" {
  orders = [
    `{"tow":[1,{"x":7,"y":8}]}`,
    `{"cast_off":1}`,
    `{"refuel":"walrus"}`,
    `{"hurry":"puffin"}`,
  ]
    .map(command => "\{\"stet_version\":2,\"minute\":130,\"command\":{command}}")
    .join(",")
  expect read_thaw(300, orders)?.orders.map(order => order.command)
    == [:tow(1, Point { x: 7, y: 8 }), :cast_off(1), :refuel(:walrus), :hurry(:puffin)]
  expect read_thaw(300, orders.replace("7", "9000000000000000000")) is none
  expect read_thaw(300, orders.replace("walrus", "narwhal")) is none
}

test "any order that can be read can be replayed" (berg: Int, x: i32, y: i32) {
  orders = [berg, 1].map(id => Order { minute: 120, command: :tow(id, Point { x, y }) })
  expect Play.resume(Diary { level: :thaw, seed: 1, minute: 240, orders }).season.minute == 240
}
