// Where new ice comes from. The glacier calves most of it, and the deep current brings in a few
// tall strays from the sea.
import json { Json }
import random { Rng }
import ./berg { Berg, Posture }
import ./calendar { hour }
import ./fjord
import ./ice { Ice, Sighting }
import ./point { Point }

// The gaps are the usual number of minutes between one berg and the next. The ration is the liters
// of fuel that the depot gets for each day.
pub table Level | label: Str    | days: Int | calving_gap: Int | stray_gap: Int | ration: Int {
  thaw          | "Spring thaw" | 3         | 330              | 1300           | 600
  midsummer     | "Midsummer"   | 5         | 230              | 900            | 900
  surge         | "The surge"   | 7         | 160              | 700            | 1200
}

pub Level is Json

// It has its own generator, so that a seed brings the same ice whatever the player does.
pub type Supply { level: Level, rng: Rng, next_calving: Int, next_stray: Int }

pub fn Supply.new(level: Level, seed: Int, minute: Int) -> Supply {
  Supply {
    level,
    rng: random.new(seed),
    next_calving: minute + hour,
    next_stray: minute + 3 * hour,
  }
}

// Every season opens with these. A shallow berg and a deep one are closing on the lane from
// opposite sides, in time to block the second sailing.
pub fn Supply.open_season(edit self, edit ice: Ice) -> List<Berg> {
  [
    ice.add(620, :flat, Point.from_meters(1080.0, 930.0), edit @rng),
    ice.add(1700, :upright, Point.from_meters(2980.0, 930.0), edit @rng),
    ice.add(260, :tilted, Point.from_meters(720.0, 1120.0), edit @rng),
    ice.add(1100, :upright, Point.from_meters(3620.0, 1180.0), edit @rng),
    ice.add(900, :tilted, Point.from_meters(1090.0, 1300.0), edit @rng),
    ice.add(180, :flat, Point.from_meters(2640.0, 720.0), edit @rng),
  ]
}

pub fn Supply.pass_minute(edit self, minute: Int, edit ice: Ice) -> List<Sighting> {
  // It only adds bergs, and reports each one.
  claim ice.bergs == old ice.bergs + result.map(sighting => sighting.berg)
  claim ice.next_id == old ice.next_id + result.size
  claim every i, sighting in result {
    sighting.berg.id == old ice.next_id + i and sighting.change is :calved | :strayed_in
  }

  var seen = List<Sighting>()
  if minute >= @next_calving {
    seen.push(Sighting { berg: @calve(edit ice), change: :calved })
    @next_calving += @level.calving_gap * @rng.between(40, 160) / 100
  }

  if minute >= @next_stray {
    place = Point.from_meters(fjord.length - 5.0, F64(@rng.between(800, 1300)))
    berg = ice.add(@rng.between(1100, 2300), :upright, place, edit @rng)
    seen.push(Sighting { berg, change: :strayed_in })
    @next_stray += @level.stray_gap * @rng.between(60, 140) / 100
  }

  seen
}

// Most bergs are small, and most lie flat.
fn Supply.calve(edit self, edit ice: Ice) -> Berg {
  units = 120 + @rng.between(0, 38).pow(2)
  posture = Posture.all[@rng.weighted([0.6, 0.28, 0.12]) else panic("the weights are positive")]
  y = F64(@rng.between(740, 1260))
  ice.add(units, posture, Point.from_meters(fjord.glacier_face(y) + 50.0, y), edit @rng)
}
