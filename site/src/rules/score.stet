// How well a season went.
import json { Json }
import ./ferry { Ferry }

pub data Score { sailed: Int, on_time: Int }
Score is Json

pub fn Score.of(ferry: Ferry) -> Score {
  Score { sailed: ferry.count(:on_time) + ferry.count(:late), on_time: ferry.count(:on_time) }
}

// Sailing at all counts for more than sailing on time.
pub fn Score.beats(self, other: Score) -> Bool {
  (@sailed, @on_time) > (other.sailed, other.on_time)
}

pub table Rating | stars: Int | verdict: Str {
  none_canceled  | 3          | "Every ferry sailed"
  good           | 2          | "Isvik is grateful"
  fair           | 1          | "Isvik got by"
  poor           | 0          | "The ice had its way"
}

pub fn Score.rating(self, sailings: Int) -> Rating {
  if @sailed == sailings { return :none_canceled }
  match @sailed * 100 / sailings {
    80..=100 => :good
    65..=79 => :fair
    else => :poor
  }
}

expect [12, 11, 10, 9, 8, 7].map(sailed => Score { sailed, on_time: 0 }.rating(12).stars)
  == [3, 2, 2, 1, 1, 0]

expect Score { sailed: 9, on_time: 0 }.beats(Score { sailed: 8, on_time: 8 })
expect Score { sailed: 9, on_time: 5 }.beats(Score { sailed: 9, on_time: 4 })
