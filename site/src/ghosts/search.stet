// Searches for keys that take a run past the next corner. It tries them with the game's own step,
// so it can't find a way that the player couldn't take.
import ../rules/rect { Rect, meter }
import ../rules/run { Run }
import ../rules/runner { Keys, top_speed }
import ../rules/street { Street }

// The keys change only this often, which is about as fast as a person's fingers.
pub const stride = 6

const choices: List<Keys> = [
  Keys { steer: :right },
  Keys { steer: :right, is_jumping: true },
  Keys { steer: :left },
  Keys { steer: :left, is_jumping: true },
  Keys {},
]

// The search keeps this near to its stretch of street, and above the lowest floor.
const margin = 9 * meter
const lowest_floor = -3 * meter

// She can't help standing on the pavement near a corner, so that's never off limits.
pub const corner_reach = 5 * meter

// A stretch of street from one corner to the next, and perhaps a floor to keep off there and a
// tick to be across by.
pub data Leg { from: Int, to: Int, avoided_floor: Int? = none, deadline: Int? = none }

pub fn Leg.is_midway(self, x: Int) -> Bool { @from + corner_reach < x < @to - corner_reach }

data Node { run: Run, parent: Int?, keys: Keys }

// Returns none if there's no way, or if none turned up in that many tries.
pub fn cross(whole_street: Street, start: Run, leg: Leg, tries: Int) -> List<Keys>? {
  street = part_of(whole_street, leg)
  var nodes: List<Node> = [Node { run: start, parent: none, keys: Keys {} }]
  var frontier = Heap<(Int, Int)>(), seen = Set<Int>()
  frontier.push((0, 0), (a, b) => a < b)
  for _ in 0..tries {
    (_, at) = try frontier.pop((a, b) => a < b)
    for keys in choices {
      run = after_stride(street, nodes[at].run, keys, leg) else continue
      if is_too_late(run, leg) { continue }
      is_standing_still = run.runner == nodes[at].run.runner and keys == Keys {}
      if seen.has(likeness(run)) and not is_standing_still { continue }
      seen.add(likeness(run))
      nodes.push(Node { run, parent: at, keys })
      if has_crossed(street, run, leg) { return keys_to_last(nodes) }
      frontier.push((estimate(run, leg), nodes.size - 1), (a, b) => a < b)
    }
  }

  none
}

// Leaving out what's out of reach makes each step several times cheaper.
fn part_of(street: Street, leg: Leg) -> Street {
  reach = margin + 2 * meter
  surfaces =
    street.surfaces.filter(it => leg.from - reach < it.rect.right and it.rect.left < leg.to + reach)
  lamps = street.lamps.filter(lamp => surfaces.any(it => lamp.beam.touches(it.rect)))
  Street { surfaces, lamps, door: street.door }
}

// Returns none if holding these keys takes her somewhere that she shouldn't be.
fn after_stride(street: Street, before: Run, keys: Keys, leg: Leg) -> Run? {
  var run = before
  for _ in 0..stride {
    run.step(street, keys)
    (x, y) = (run.runner.x(), run.runner.body.bottom)
    if y < lowest_floor or not leg.from - margin < x < leg.to + margin { return none }
    if run.runner.footing == :ground and leg.is_midway(x) and leg.avoided_floor == y { return none }
  }

  run
}

// Whether she would miss the deadline even at top speed.
fn is_too_late(run: Run, leg: Leg) -> Bool {
  deadline = leg.deadline else return false
  run.tick + (leg.to - meter - run.runner.x()) / top_speed > deadline
}

fn has_crossed(street: Street, run: Run, leg: Leg) -> Bool {
  if leg.to >= street.door.left { return run.is_home }
  run.runner.footing == :ground and run.runner.x() >= leg.to - meter
}

// Runs that are this much alike count as one. The time is part of it, since waiting can open a way.
fn likeness(run: Run) -> Int {
  runner = run.runner
  var key = run.tick / 90
  key = key * 1024 + runner.x().floor_div(600).floor_mod(1024)
  key = key * 64 + runner.body.bottom.floor_div(600).floor_mod(64)
  key = key * 8 + (runner.speed_x + 150) / 110
  key = key * 8 + (runner.speed_y + 340) / 170
  key * 8 + Int(runner.footing) * 2 + if runner.was_jumping { 1 } else { 0 }
}

// The lowest is tried first. Distance counts for more than it takes to run, which trades the very
// fastest way for a much shorter search. Being in the air costs a little, or she'd hop all the way.
fn estimate(run: Run, leg: Leg) -> Int {
  distance = (leg.to - run.runner.x()).abs()
  run.tick + distance / 60 + if run.runner.footing == :air { 2 } else { 0 }
}

fn keys_to_last(nodes: [Node]) -> List<Keys> {
  var backward = List<Keys>(), at = nodes.size - 1
  while nodes[at].parent is some(parent) {
    backward.grow_by(stride, nodes[at].keys)
    at = parent
  }

  backward.reversed()
}
