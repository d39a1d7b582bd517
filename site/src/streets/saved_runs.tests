// A best is saved as its keys, so it only gets home on the very street, and by the very running,
// that it was set with. If one of these figures changes, people lose their best times.
import random
import ./plan { street_for }
import ../rules/color { Color, Primary }
import ../rules/rect { Rect }
import ../rules/run { Run }
import ../rules/runner { Keys, Runner, Steer }

fn digest(numbers: [Int]) -> Int {
  var sum = 0
  for number in numbers { sum = (sum * 1_000_003 + number).floor_mod(999_999_937) }
  sum
}

fn edges(rect: Rect) -> List<Int> { [rect.left, rect.right, rect.bottom, rect.top] }

fn bits(shade: Color) -> Int {
  Primary.all.filter(it => shade.has(it)).sum(it => 1 << Int(it))
}

// Scenery is left out, since no run depends on it.
fn layout_digest(number: Int) -> Int {
  street = street_for(number)
  var numbers = street.corners + edges(street.door)
  for surface in street.surfaces { numbers += edges(surface.rect) + [bits(surface.paint)] }
  for lamp in street.lamps {
    beam = lamp.beam
    numbers += [beam.x, beam.top, beam.bottom, beam.mouth, beam.spread, lamp.out_at]
    numbers += [bits(lamp.color), bits(lamp.other_color else lamp.color)]
  }

  digest(numbers)
}

test "streets are laid out as they always were" {
  expect digest(List.filled_by(200, i => layout_digest(1 + i * 5025))) == 271_771_249
}

// She blunders on from each corner in turn, by night and by day, into walls and holes.
test "the same keys take her where they always did" {
  street = street_for(1)
  var rng = random.new(1), places = List<Int>(), falls = 0
  for i, corner in street.corners {
    var run = Run { runner: Runner(corner, 0), tick: i * 400, corner }
    for _ in 0..40 {
      steer = [Steer.right, :right, :right, :left, :straight][rng.below(5)]
      keys = Keys { steer, is_jumping: rng.below(2) == 0 }
      for _ in 0..=rng.below(20) { run.step(street, keys) }
      places += edges(run.runner.body)
    }

    falls += run.falls
  }

  expect falls > 0 and digest(places) == 749_394_262
}
