// Which ice a new season gets. An address such as ?season=surge&ice=42 brings that ice when its
// level is first started, and any other season has ice of its own.
import router
import ./rules/supply { Level }

pub live level = Level.from_name(router.query("season") else "") else Level.thaw
live ice = (router.query("ice") else "").to_int()

// It's none once a season has had that ice.
var unused_ice = @ice

fn random_seed() -> Int { 1 + Random.below(99_999) }

// Showing the address's ice behind the menu doesn't use it up.
pub fn backdrop_seed() -> Int { @unused_ice else random_seed() }

pub fn take_seed(level: Level) -> Int {
  asked_for = if level == @level { @unused_ice.take() } else { none }
  asked_for else random_seed()
}

pub fn offer_ice_again() { @unused_ice = @ice }
