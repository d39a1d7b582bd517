// A route is the keys that were held in each tick of a run. Playing them again gives the same run,
// so a ghost obeys the light just as the player did.
import ./loan { Loan }
import ./rect { meter }
import ./run { FallRule, Run }
import ./runner { Keys, Runner }
import ./street { Street }

pub type Stroke = List<(Int, Int)>

// A route that has been played through and found to end at the door.
pub type Track {
  pub readonly route: List<Keys>,
  pub readonly poses: List<Runner>,
  pub readonly strokes: List<Stroke>,
  pub readonly loans: List<Loan>,
}
  claim @poses.size == @route.size + 1

// The run that these keys give, from the start of the street.
pub spec fn replayed(street: Street, route: [Keys], rule: FallRule) -> Run {
  keys = route.last() else return Run { rule }
  replayed(street, route[..route.size - 1], rule).after_step(street, keys)
}

// Returns none unless the route gets home, and does so on its very last tick.
pub fn Track.of(street: Street, route: [Keys], rule: FallRule = :keeps_light) -> Track? {
  claim if result is some(track) {
    track.route == route and track.poses[route.size].body.overlaps(street.door)
  }

  // Every route that gets home on its last tick is taken, and no other.
  claim (result is not none)
    == (replayed(street, route, rule).is_home
      and (every tick in 0..route.size { not replayed(street, route[..tick], rule).is_home }))

  // A ghost is where the runner was at each tick, and its time is what her clock showed.
  claim if result is some(track) {
    every tick in 0..=route.size {
      track.poses[tick] == replayed(street, route[..tick], rule).runner
    }
  }

  claim if result is not none { replayed(street, route, rule).tick == route.size }

  // It borrows and throws just as she did.
  claim if result is some(track) { track.loans == replayed(street, route, rule).jar.loans }

  var run = Run { rule }
  var poses: List<Runner> = [run.runner]
  for at, keys in route {
    invariant run == replayed(street, route[..at], rule) and run.tick == at
    invariant every tick in 0..=at { poses[tick] == replayed(street, route[..tick], rule).runner }

    if run.is_home { return none }
    run.step(street, keys)
    poses.push(run.runner)
  }

  if not run.is_home { return none }
  strokes = strokes_of(poses)
  Track { route, poses, strokes, loans: run.jar.loans }
}

pub fn Track.ticks(self) -> Int { @route.size }

// A ghost that has got home stays at the door.
pub fn Track.pose_at(self, tick: Int) -> Runner {
  claim if tick >= 0 { result == @poses[min(tick, @route.size)] }

  @poses[tick.clamp(0, @route.size)]
}

// The line that her middle draws. It's in several strokes if a fall put her back at a corner.
fn strokes_of(poses: [Runner]) -> List<Stroke> {
  var strokes = List<Stroke>()
  for tick, pose in poses {
    if tick == 0 or pose.body.bottom - poses[tick - 1].body.bottom > meter { strokes.push([]) }
    strokes[strokes.size - 1].push((pose.x(), pose.body.bottom + runner.height / 2))
  }

  strokes
}

// A route is saved with a letter for each tick, which is a capital while jump is held.
table letter_for(steer: runner.Steer, is_jumping: Bool, uses_jar: Bool) -> u8 {
  :straight | false | false => 's'
  :straight | true  | false => 'S'
  :left     | false | false => 'l'
  :left     | true  | false => 'L'
  :right    | false | false => 'r'
  :right    | true  | false => 'R'
  :straight | false | true  => 'j'
  :straight | true  | true  => 'J'
  :left     | false | true  => 'a'
  :left     | true  | true  => 'A'
  :right    | false | true  => 'd'
  :right    | true  | true  => 'D'
}

fn keys_for(letter: u8) -> Keys? {
  steer: runner.Steer = match letter {
    's' | 'S' | 'j' | 'J' => :straight
    'l' | 'L' | 'a' | 'A' => :left
    'r' | 'R' | 'd' | 'D' => :right
    else => return none
  }

  uses_jar = letter is 'j' | 'J' | 'a' | 'A' | 'd' | 'D'
  Keys { steer, is_jumping: letter is 'A'..='Z', uses_jar }
}

pub fn spell(route: [Keys]) -> Text {
  claim result.size == route.size
  claim every i in 0..route.size { keys_for(result[i]) == route[i] }

  var letters = ""
  for keys in route {
    letters.push(letter_for(keys.steer, keys.is_jumping, keys.uses_jar))
  }

  letters
}

pub fn read_route(letters: Str) -> List<Keys>? {
  claim (result is not none) == (every letter in letters.bytes { keys_for(letter) is not none })
  claim if result is some(keys) {
    keys.size == letters.size and (every i in 0..keys.size { keys_for(letters[i]) == keys[i] })
  }

  var route = List<Keys>()
  for letter in letters.bytes { route.push(try keys_for(letter)) }
  route
}

pub proof fn reads_back(route: [Keys]) { claim read_route(spell(route)) == route }
