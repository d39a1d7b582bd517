import ./color { white }
import ./lamp { Beam, Lamp }
import ./rect { Rect }
import ./street { Surface }

const run_right = Keys { steer: :right }

// The paving is lit as far as 10 m, and there's a corner at 4 m.
fn short_street(door_at: Int) -> Street {
  paving = Rect { left: -1000, right: 10_000, bottom: -600, top: 0 }
  beam = Beam { x: 0, top: 3000, bottom: -100, mouth: 100, spread: 900 }
  Street {
    surfaces: [Surface { kind: :paving, rect: paving, paint: white }],
    lamps: [Lamp { fixture: :street_lamp, beam, color: white, out_at: 9999 }],
    corners: [4000, 50_000],
    door: Rect { left: door_at, right: door_at + 1000, bottom: 0, top: 2000 },
  }
}

test "a route counts only if it ends just as she gets to the door" {
  // After 54 ticks her front is at 300 + 375 + 49 × 150 = 8025 mm.
  street = short_street(8000)
  expect Track.of(street, List.filled(53, run_right)) is none
  expect Track.of(street, List.filled(55, run_right)) is none
  expect Track.of(street, []) is none
  track = Track.of(street, List.filled(54, run_right)) else panic("54 ticks get home")
  expect track.ticks() == 54
  expect [0, 1, 54, 999].map(tick => track.pose_at(tick).x()) == [0, 25, 7725, 7725]
}

test "a fall puts her back at the last corner that she passed, and the clock runs on" {
  street = short_street(90_000)
  var run = Run {}
  while run.falls == 0 { run.step(street, run_right) }
  expect run.runner == Runner(4000, 0) and run.tick > 90 and not run.is_home
}

test "a route reads back as it was spelled" (route: List<Keys>) {
  expect read_route(spell(route)) == route
}

expect spell([run_right, Keys { steer: :left, is_jumping: true }, Keys {}]) == "rLs"
expect read_route("jJaAdD") == read_route("sSlLrR")?.map(keys => Keys { ..keys, uses_jar: true })
expect read_route("rr?") is none

test "a track's line breaks where she was put back" {
  street = Street { ..short_street(8000), corners: [] }
  var run = Run {}, keys = List<Keys>()
  while not run.is_home {
    keys.push(if run.falls == 0 { Keys { steer: :left } } else { run_right })
    run.step(street, keys[keys.size - 1])
  }

  strokes = Track.of(street, keys)?.strokes else []
  expect strokes.map(stroke => stroke[0]) == [(0, 700), (0, 700)]
  expect strokes[1].size == 55 and strokes[1].last() == (7725, 700)
}
