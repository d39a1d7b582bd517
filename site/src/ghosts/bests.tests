import ../rules/color { white }
import ../rules/rect { Rect }
import ../rules/lamp { Beam, Lamp }
import ../rules/runner { Keys }
import ../rules/street { Surface }

// Holding right gets to this door in 54 ticks.
fn short_street() -> Street {
  beam = Beam { x: 0, top: 3000, bottom: -100, mouth: 100, spread: 900 }
  Street {
    surfaces: [
      Surface {
        kind: :paving,
        rect: Rect { left: -1000, right: 10_000, bottom: -600, top: 0 },
        paint: white,
      },
    ],
    lamps: [Lamp { fixture: :street_lamp, beam, color: white, out_at: 9999 }],
    door: Rect { left: 8000, right: 9000, bottom: 0, top: 2000 },
  }
}

fn after_waiting(ticks: Int) -> Track {
  keys = List.filled(ticks, Keys {}) + List.filled(54, Keys { steer: :right })
  Track.of(short_street(), keys) else panic("she gets home")
}

test "the best is the fastest run that was offered" (waits: List<u8>) {
  street = short_street()
  var bests = Bests {}, fastest: Int? = none
  for wait in waits {
    expect bests.offer(5, street, after_waiting(wait)) == fastest
    fastest = min(54 + Int(wait), fastest else 999)
  }

  expect bests.track_on(5, street)?.ticks() == fastest
  expect bests.track_on(6, street) is none
}

test "a saved route that doesn't get home is no best, however short it is" {
  street = short_street()
  var bests = Bests {}
  bests.routes[5] = each("", "rrr", "not a route")
  expect bests.track_on(5, street) is none
  expect bests.offer(5, street, after_waiting(100)) is none
  expect bests.track_on(5, street)?.ticks() == 154
}
