// The kept season: the diary, in the browser's store, of the unfinished season that was played last
// in any tab.
import browser
import json
import storage
import ./rules/diary { Diary }

const storage_key = "season"

// The game goes on if it can't be saved, and says nothing.
live slot = storage.slot<Diary?>(storage_key, none, shows_notice: false)

// A finished season has no diary, so saving that leaves none kept.
pub fn save(diary: Diary?) { @slot.set(diary) }

// Returns none if no season is kept that can be resumed. This reads the store itself, since the
// slot may have missed another tab's save, or hold one of this page's that failed.
pub fn read() -> Diary? {
  if_resumable(json.try_decode<Diary>(try Storage.get(:local, storage_key)))
}

// Whether the store has a season that's too old to be resumed. The next to be begun replaces it.
pub live is_outdated = @slot.value is not none and if_resumable(@slot.value) is none

fn if_resumable(diary: Diary?) -> Diary? {
  if diary?.is_current_format == true { diary } else { none }
}
