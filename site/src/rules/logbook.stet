// The record of a season, from which its chart is drawn.
import ./berg { Berg }
import ./ferry { Sailing }
import ./ice { Sighting }
import ./point { Point }

const minutes_between_fixes = 20

pub type Event = sighting(Sighting) | sailing(Sailing) | tow_lost(berg: Int)
pub data Entry { minute: Int, event: Event }

// Where a berg was, and whether it had just been towed there.
pub data Fix { minute: Int, place: Point, draft: Int, is_towed: Bool }

// `tracks` has every berg that there has been, by its id.
pub type Logbook {
  pub readonly entries: List<Entry> = [],
  pub readonly tracks: Map<Int, List<Fix>> = Map(),
}

pub fn Logbook.new() -> Logbook { Logbook {} }

pub fn Logbook.note(edit self, minute: Int, take event: Event) {
  @entries.push(Entry { minute, event })
}

pub fn Logbook.fix(edit self, minute: Int, berg: Berg, is_towed: Bool) {
  @tracks.get_or_insert(berg.id, [])
    .push(Fix { minute, place: berg.place, draft: berg.draft(), is_towed })
}

// Takes a fix if one is due, or if a tow has just begun or ended.
pub fn Logbook.follow(edit self, minute: Int, berg: Berg, is_towed: Bool) {
  was_towed = @tracks.get(berg.id)?.last()?.is_towed else false
  if minute % minutes_between_fixes == 0 or is_towed != was_towed { @fix(minute, berg, is_towed) }
}
