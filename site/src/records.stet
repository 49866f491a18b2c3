// The best score at each level, which is kept in the browser.
import json { Json }
import storage
import ./rules/score { Score }
import ./rules/supply { Level }

data Records { best: Map<Text, Score> = Map() }
Records is Json

live records = storage.slot("records", Records {})

pub fn best(level: Level) -> Score? { @records.value.best.get(level.name) }

pub fn offer(level: Level, score: Score) { @records.change(it => it.keep_best(level, score)) }

fn Records.keep_best(edit self, level: Level, score: Score) {
  edit kept = @best.get_or_insert(level.name, score)
  if score.beats(kept) { kept = score }
}

test "a worse season doesn't replace a better one" {
  var kept = Records {}
  for sailed in [7, 9, 8] { kept.keep_best(:thaw, Score { sailed, on_time: 5 }) }
  expect kept.best.values() == [Score { sailed: 9, on_time: 5 }]
}

// Whether this thaw replaces a best in which all 12 sailings were on time.
fn replaces(sailed: Int, fuel: Int, best_fuel: Int?) -> Bool {
  var kept = Records {}
  score = Score { sailed, on_time: sailed, fuel }
  kept.keep_best(:thaw, Score { sailed: 12, on_time: 12, fuel: best_fuel })
  kept.keep_best(:thaw, score)
  kept.best.values() == [score]
}

test "with the same sailings, less fuel is better, and any fuel is better than an old score" {
  bests: List<Int?> = [2000, none, 1400]
  expect bests.map(best => replaces(12, 1500, best)) == [true, true, false]
  expect bests.map(best => replaces(11, 0, best)) == [false, false, false]
}
