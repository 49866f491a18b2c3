// The best score at each level, which is kept in the browser.
import json { Json }
import storage
import ./rules/score { Score }
import ./rules/supply { Level }

data Records { best: Map<Text, Score> = Map() }
Records is Json

live records = storage.slot("records", Records {})

pub fn best(level: Level) -> Score? { @records.value.best.get(level.name) }

pub fn offer(level: Level, score: Score) { @records.change(it => it.keep_best(level, score)) }

fn Records.keep_best(edit self, level: Level, score: Score) {
  edit kept = @best.get_or_insert(level.name, score)
  if score.beats(kept) { kept = score }
}

test "a worse season doesn't replace a better one" {
  var kept = Records {}
  for sailed in [7, 9, 8] { kept.keep_best(:thaw, Score { sailed, on_time: 5 }) }
  expect kept.best.values() == [Score { sailed: 9, on_time: 5 }]
}
