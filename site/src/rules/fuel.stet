// Isvik's fuel depot. Fuel is counted in whole liters.
import ./calendar { day }
import ./supply { Level }

pub const tank_size = 600
const liters_a_minute = 20

pub type Depot {
  pub readonly level: Level,
  pub readonly liters: Int,
  pub readonly rations: Int = 1,  // How many have come, with the one that it opened with.
}
  claim @liters >= 0

pub fn Depot.new(level: Level) -> Depot { Depot { level, liters: level.ration } }

pub fn Depot.is_dry(self) -> Bool { @liters == 0 }

// One ration comes at each midnight between the season's days, and none at any other time.
pub spec fn gets_its_ration(before: Depot, after: Depot, minute: Int) -> Bool {
  is_due = minute == before.rations * 1440 and before.rations < before.level.days
  after.level == before.level and after.rations == before.rations + if is_due { 1 } else { 0 }
}

// Returns whether a ration came in this minute. A forecast may look past the season's last
// midnight, which brings none.
pub fn Depot.take_delivery(edit self, minute: Int) -> Bool {
  is_due = minute == @rations * day and @rations < @level.days
  if is_due {
    @liters += @level.ration
    @rations += 1
  }

  is_due
}

// Returns what goes into a tank in one minute, if it has this much in it.
pub fn Depot.pump(edit self, fuel: Int) -> Int {
  claim result == min(min(20, 600 - fuel), old @liters) and @liters == old @liters - result

  liters = min(min(liters_a_minute, tank_size - fuel), @liters)
  @liters -= liters
  liters
}
