// The record of a season, from which its chart is drawn.
import ./berg { Berg }
import ./ferry { Sailing }
import ./ice { Sighting }
import ./point { Point }
import ./tug { News }

const minutes_between_fixes = 20

pub type Event = sighting(Sighting) | sailing(Sailing) | tow_lost(berg: Int) | fuel(News)
pub data Entry { minute: Int, event: Event }

// Where a berg was, with its draft on the way there, and whether it was towed.
pub data Fix { minute: Int, place: Point, draft: Int, is_towed: Bool }

// `tracks` has every berg that there has been, by its id.
pub type Logbook {
  pub readonly entries: List<Entry> = [],
  pub readonly tracks: Map<Int, List<Fix>> = Map(),
}

pub fn Logbook.new() -> Logbook { Logbook {} }

pub spec fn Logbook.saw(self, minute: Int, sighting: Sighting) -> Bool {
  any entry in @entries {
    entry.minute == minute and entry.event == :sighting(sighting)
  }
}

pub spec fn Logbook.sailings(self) -> [Sailing] {
  @entries.flat_map(entry => if entry.event is :sailing(sailing) { [sailing] } else { [] })
}

// Whether the berg has a track, which ends where it lies in this minute.
pub spec fn Logbook.has_fix(self, minute: Int, berg: Berg) -> Bool {
  @tracks.get(berg.id) is some(track)
    and track.last() is some(last)
    and last.minute == minute
    and last.place == berg.place
    and last.draft == berg.draft()
}

// No track is lost, and each keeps its start and its regular fixes. Only its end may move on.
pub spec fn keeps_tracks(before: Map<Int, List<Fix>>, after: Map<Int, List<Fix>>) -> Bool {
  opaque

  every id, track in before {
    after.get(id) is some(later) and later.size >= track.size and every i, fix in track {
      later[i] == fix or (0 < i and i == track.size - 1 and fix.minute % 20 != 0)
    }
  }
}

pub proof fn tracks_stay_kept(
  first: Map<Int, List<Fix>>,
  second: Map<Int, List<Fix>>,
  third: Map<Int, List<Fix>>,
) {
  require keeps_tracks(first, second) and keeps_tracks(second, third)
  claim keeps_tracks(first, third)
}

pub fn Logbook.note(edit self, minute: Int, take event: Event) {
  @entries.push(Entry { minute, event })
}

// Brings a track up to the minute. Its last fix moves along with the berg, unless that's worth
// keeping: it's the first, or it's a regular one, or a tow or the draft has changed since.
pub fn Logbook.follow(edit self, minute: Int, berg: Berg, is_towed: Bool) {
  claim @has_fix(minute, berg) and keeps_tracks(old @tracks, @tracks)
  claim every id: Int { id == berg.id or @tracks.get(id) == (old @tracks).get(id) }

  fix = Fix { minute, place: berg.place, draft: berg.draft(), is_towed }
  edit track = @tracks.get_or_insert(berg.id, [])
  if track.size > 1
      and track.last() is some(last)
      and last.minute % minutes_between_fixes != 0
      and (last.draft, last.is_towed) == (fix.draft, is_towed) {
    track[track.size - 1] = fix
  } else {
    track.push(fix)
  }
}
