// The best score at each level, which is kept in the browser.
import json { Json }
import storage
import ./rules/score { Score }
import ./rules/supply { Level }

data Records { best: Map<Text, Score> = Map() }
Records is Json

live records = storage.slot("records", Records {})

pub fn best(level: Level) -> Score? { @records.value.best.get(level.name) }

pub fn offer(level: Level, score: Score) {
  @records.change(it => {
    edit kept = it.best.get_or_insert(level.name, score)
    if score.beats(kept) { kept = score }
  })
}
