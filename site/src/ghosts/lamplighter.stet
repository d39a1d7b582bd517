// The lamplighter is a ghost who knows every street. Once the player has a best run, she goes
// another way wherever she can find one that isn't slow.
import ./search { Leg }
import ../rules/dawn
import ../rules/route { Track }
import ../rules/run { Run }
import ../rules/runner { Keys }
import ../rules/street { Street }

// She stops to look at each street lamp, which lets a player keep up with her.
const pause_ticks = 6 * search.stride

// Another way through a block may take this long. With no limit, she might wait for daylight.
const longest_detour = 7 * dawn.second

const tries_per_leg = 30_000

// The search only proposes a route. It becomes a track by being played on the whole street.
pub fn find_way(street: Street, rival: Track?) -> Track? {
  var run = Run {}, route = List<Keys>()
  for leg in legs_of(street) {
    if route.size > 0 and is_at_lamp(run, leg.from) {
      play(street, List.filled(pause_ticks, Keys {}), edit run, edit route)
    }

    other_way = if rival is some(track) { cross_apart(street, run, leg, track) } else { none }
    keys = other_way else try search.cross(street, run, leg, tries_per_leg)
    play(street, keys, edit run, edit route)
  }

  Track.of(street, route)
}

fn legs_of(street: Street) -> List<Leg> {
  stops = street.corners + [street.door.left]
  List.filled_by(street.corners.size, i => Leg { from: stops[i], to: stops[i + 1] })
}

// She needs room to stop on the corner's paving.
fn is_at_lamp(run: Run, corner: Int) -> Bool {
  run.runner.body.bottom == 0 and (run.runner.x() - corner).abs() <= 1000
}

fn cross_apart(street: Street, run: Run, leg: Leg, rival: Track) -> List<Keys>? {
  avoided_floor = try main_floor(rival, leg)
  deadline = run.tick + longest_detour
  search.cross(street, run, Leg { ..leg, avoided_floor, deadline }, tries_per_leg)
}

// The height that a run spent longest standing at, between two corners.
fn main_floor(track: Track, leg: Leg) -> Int? {
  var ticks_at = Map<Int, Int>()
  for pose in track.poses {
    if pose.footing == :ground and leg.is_midway(pose.x()) {
      ticks_at.get_or_insert(pose.body.bottom, 0) += 1
    }
  }

  ticks_at.keys().max_by(floor => ticks_at.get(floor) else 0)
}

fn play(street: Street, presses: [Keys], edit run: Run, edit route: List<Keys>) {
  for keys in presses {
    if run.is_home { return }
    run.step(street, keys)
    route.push(keys)
  }
}
