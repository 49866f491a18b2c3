// One season's play. Everything in it follows from its level, its seed and the orders given.
import random { Rng }
import ./calendar { day, hour }
import ./ferry { Ferry, is_clear, sailings_a_day }
import ./ice { Change, Ice }
import ./logbook { Logbook }
import ./point { Point }
import ./supply { Level, Supply }
import ./tugs { Fleet }

pub const first_minute = 2 * hour

pub type Season {
  pub readonly level: Level,
  pub readonly seed: Int,
  pub readonly minute: Int = first_minute,
  pub readonly ice: Ice,
  pub readonly fleet: Fleet = Fleet(),
  pub readonly ferry: Ferry = Ferry(),
  pub readonly logbook: Logbook,
  supply: Supply,
  rng: Rng,
}

pub fn Season.new(level: Level, seed: Int) -> Season {
  var ice = Ice(), logbook = Logbook(), supply = Supply(level, seed, first_minute)
  for berg in supply.open_season(edit ice) { logbook.follow(first_minute, berg, false) }
  Season { level, seed, ice, logbook, supply, rng: random.stream(seed, 1) }
}

// It ends at 23:59 on its last day.
pub fn Season.is_over(self) -> Bool { @minute >= @level.days * day - 1 }

pub fn Season.sailings_in_all(self) -> Int { @level.days * sailings_a_day }

// Returns none once the season's last sailing has been settled.
pub fn Season.next_due(self) -> Int? {
  if @ferry.log.size < @sailings_in_all() { @ferry.next_due() } else { none }
}

// An order for a berg that has gone is ignored.
pub fn Season.order_tow(edit self, berg: Int, goal: Point) {
  if @ice.find(berg) is not none and not @is_over() { @fleet.order(berg, goal, @ice) }
}

pub fn Season.cast_off(edit self, berg: Int) { @fleet.cast_off(berg, @ice) }

pub fn Season.pass_minute(edit self) {
  // The ferry goes by all the ice, where it lies at the end of the very minute that it leaves.
  claim every i in old @ferry.log.size..@ferry.log.size {
    if @ferry.log[i].outcome is :sailed(left) { left == @minute and is_clear(@ice.bergs) }
  }

  if @is_over() { return }
  @minute += 1
  @move_ice()
  if @ferry.pass_minute(@minute, @ice.bergs) is some(sailing) {
    @logbook.note(@minute, :sailing(sailing))
  }
}

fn Season.move_ice(edit self) {
  pulls = @fleet.pass_minute(@minute, @ice)
  var seen = @ice.pass_minute(@minute, pulls, edit @rng)
  seen.append(@supply.pass_minute(@minute, edit @ice))
  for sighting in seen {
    id = sighting.berg.id
    @logbook.follow(@minute, sighting.berg, pulls.has(id))
    @logbook.note(@minute, :sighting(sighting))
    if ends_tow(sighting.change) {
      if @fleet.orders.has(id) { @logbook.note(@minute, :tow_lost(id)) }
      @cast_off(id)
    }
  }

  for berg in @ice.bergs { @logbook.follow(@minute, berg, pulls.has(berg.id)) }
}

// A berg that splits or rolls throws off its rope, and needs a fresh look.
table ends_tow(change: Change) -> Bool {
  :rolled(_) or :split(_) or :melted or :went_to_sea => true
  :calved or :strayed_in or :grounded or :refloated  => false
}
