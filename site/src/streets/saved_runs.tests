// A best is saved as its keys, so it only gets home on the very street, and by the very running,
// that it was set with. If one of these figures changes, people lose their best times.
import random
import ./plan { street_for }
import ../ghosts/bests { Bests }
import ../rules/color { Color, Primary }
import ../rules/rect { Rect }
import ../rules/route { Track }
import ../rules/run { Run }
import ../rules/runner { Keys, Runner, Steer }

fn digest(numbers: [Int]) -> Int {
  var sum = 0
  for number in numbers { sum = (sum * 1_000_003 + number).floor_mod(999_999_937) }
  sum
}

fn edges(rect: Rect) -> List<Int> { [rect.left, rect.right, rect.bottom, rect.top] }

fn bits(shade: Color) -> Int {
  Primary.all.filter(it => shade.has(it)).sum(it => 1 << Int(it))
}

// Scenery is left out, since no run depends on it.
fn layout_digest(number: Int) -> Int {
  street = street_for(number)
  var numbers = street.corners + edges(street.door)
  for surface in street.surfaces { numbers += edges(surface.rect) + [bits(surface.paint)] }
  for lamp in street.lamps {
    beam = lamp.beam
    numbers += [beam.x, beam.top, beam.bottom, beam.mouth, beam.spread, lamp.out_at]
    numbers += [bits(lamp.color), bits(lamp.other_color else lamp.color)]
  }

  digest(numbers)
}

test "streets are laid out as they always were" {
  expect digest(List.filled_by(200, i => layout_digest(1 + i * 5025))) == 271_771_249
}

// She blunders on from each corner in turn, by night and by day, into walls and holes.
test "the same keys take her where they always did" {
  street = street_for(1)
  var rng = random.new(1), places = List<Int>(), falls = 0
  for i, corner in street.corners {
    var run = Run { runner: Runner(corner, 0), tick: i * 400, corner }
    for _ in 0..40 {
      steer = [Steer.right, :right, :right, :left, :straight][rng.below(5)]
      keys = Keys { steer, is_jumping: rng.below(2) == 0 }
      for _ in 0..=rng.below(20) { run.step(street, keys) }
      places += edges(run.runner.body)
    }

    falls += run.falls
  }

  expect falls > 0 and digest(places) == 749_394_262
}

// Three bests on street 1 from when a fall emptied the jar, as each letter and how often it
// repeats. In the first she loses OPEN's light in a fall, borrows it again, and throws it.
pub const borrowed_again = """
  j1 s59 r60 s120 j1 s119 j1 s53 r12 R12 r18 s60 r12 R6 r48 R6 r48 R6 r12 l6 s6 r156 R12 r240 R6 L6
  r6 R6 r6 l6 L6 r72 l6 r12 R12 r30 R6 r36 R12 r234 R6 r36 R6 r36 R6 r42 R6 r6 l12 r12 l6 s84 r90 R6
  r6 l6 r6 l12 L6 r36 R12 r30 R6 r48 R6 r48 R6 r12 l6 s6 r18 R12 r36 R6 r66 R12 r234 R2
  """

// In the second her press after the fall finds nothing.
const pressed_in_vain = """
  r30 s150 j1 s179 j1 s5 r12 R12 r30 R6 r48 R6 r48 R6 r18 l12 r156 R6 r72 s6 r6 s30 r90 s30 r90 L6
  l6 R6 r6 R6 r6 l6 R6 r72 l6 r12 R12 r30 R6 r36 R12 r234 R6 r36 R6 r36 R6 r72 R12 r36 R6 r66 R12
  r48 R12 r30 R6 r48 R6 r48 R6 r18 l12 r102 R6 r246
  """

// The third begins like the first, and stands on what that throw lights. It only gets home so.
pub const bridged = """
  j1 s59 r60 s120 j1 s119 j1 s53 r6 R6 r36 s48 r6 R6 r42 R6 r48 R6 r12 l6 s6 r156 R12 r240 R6 L6 r6
  R6 r6 l6 L6 r72 l6 r12 R12 r30 R6 r36 R12 r234 R6 r36 R6 r36 R6 r72 R12 r36 R6 r66 R12 r48 R12 r30
  R6 r48 R6 r48 R6 r18 l12 r102 R6 r246
  """

// A best on street 1 from when a jump key that was held through a fall made her jump again.
pub const jumped_unasked = """
  S120 R30 S30 J1 S83 R36 r18 R6 r42 R6 r48 R6 r162 R12 r246 R6 L6 l6 R6 l6 L6 r66 R6 r54 R12
  r24 R6 r138 R12 r96 R12 r36 R6 r108 R12 r30 R6 r60 R12 r36 R6 r42 R6 r36 R6 r48 R6 r48 R6 r369
  """

pub fn written_out(repeats: Str) -> Text {
  var letters = ""
  for word in repeats.words() {
    letters.add(word[..1].repeat(word[1..].to_int() else panic("a count follows each letter")))
  }

  letters
}

fn ghost_of(repeats: Str) -> Track {
  bests = Bests.read(`{"routes":[[1,"` + written_out(repeats) + `"]]}`)
  bests.track_on(1, street_for(1)) else panic("it still gets home")
}

fn presses(ghost: Track) -> List<(Int, Int?)> { ghost.loans.map(it => (it.taken_at, it.throw?.at)) }

fn path_digest(ghost: Track) -> Int { digest(ghost.poses.flat_map(it => edges(it.body))) }

test "a best from when a fall emptied the jar keeps its time and its ghost" {
  (first, second) = (ghost_of(borrowed_again), ghost_of(pressed_in_vain))
  expect first.ticks() == 2528 and presses(first) == [(0, none), (240, 360)]
  expect second.ticks() == 2400 and presses(second) == [(180, none)]
  expect (path_digest(first), path_digest(second)) == (921_096_682, 101_780_270)
  third = ghost_of(bridged)
  expect third.ticks() == 2400 and presses(third) == presses(first)
  expect Track.of(street_for(1), third.route) is none
}

test "a best that needs the jump after a fall keeps its time and its ghost" {
  ghost = ghost_of(jumped_unasked)
  expect ghost.ticks() == 2187 and path_digest(ghost) == 155_872_431
  expect (ghost.pose_at(282).x(), ghost.pose_at(282).body.bottom) == (2070, 3680)
}
