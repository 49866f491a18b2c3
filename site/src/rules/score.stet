// How well a season went.
import json { Json }
import ./season { Season }

// `fuel` is the liters burned, and is none in a score from before the tugs needed any.
pub data Score { sailed: Int, on_time: Int, fuel: Int? = none }
Score is Json

pub fn Score.of(season: Season) -> Score {
  on_time = season.ferry.count(:on_time)
  Score { sailed: on_time + season.ferry.count(:late), on_time, fuel: season.fleet.burned }
}

// Sailing at all counts for more than sailing on time, and fuel only breaks a tie.
pub fn Score.beats(self, other: Score) -> Bool {
  // Saving fuel never makes up for a sailing.
  claim if result {
    @sailed >= other.sailed and (@sailed > other.sailed or @on_time >= other.on_time)
  }

  if @sailed != other.sailed { return @sailed > other.sailed }
  if @on_time != other.on_time { return @on_time > other.on_time }
  liters = @fuel else return false
  other.fuel.map(to_beat => liters < to_beat) else true
}

pub table Rating | stars: Int | verdict: Str {
  none_canceled  | 3          | "Every ferry sailed"
  good           | 2          | "Isvik is grateful"
  fair           | 1          | "Isvik got by"
  poor           | 0          | "The ice had its way"
}

pub fn Score.rating(self, sailings: Int) -> Rating {
  if @sailed == sailings { return :none_canceled }
  match @sailed * 100 / sailings {
    80..=100 => :good
    65..=79 => :fair
    else => :poor
  }
}

expect [12, 11, 10, 9, 8, 7].map(sailed => Score { sailed, on_time: 0 }.rating(12).stars)
  == [3, 2, 2, 1, 1, 0]

expect Score { sailed: 9, on_time: 0 }.beats(Score { sailed: 8, on_time: 8 })
expect Score { sailed: 9, on_time: 5 }.beats(Score { sailed: 9, on_time: 4 })
