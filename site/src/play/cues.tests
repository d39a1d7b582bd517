import ../rules/runner { Keys, Runner }
import ../streets/plan

fn cues_of(start: Run, holds: [(Keys, Int)]) -> List<Cue> {
  street = plan.street_for(1)
  var run = start, cues = List<Cue>()
  for (keys, ticks) in holds {
    for _ in 0..ticks {
      before = run
      run.step(street, keys)
      cues.extend(between(street, before, run))
    }
  }

  cues
}

test "a jump at the yard's wall, and then off it" {
  left = Keys { steer: :left }
  leap = Keys { steer: :left, is_jumping: true }
  expect cues_of(Run {}, [(left, 60), (leap, 10), (left, 1), (leap, 1), (Keys {}, 90)])
    == [:jumped, :kicked_off, :landed]
}

test "standing at the start, she hears the market's blue sign go out, and then daybreak" {
  expect cues_of(Run {}, [(Keys {}, dawn.daybreak)])
    == [:lamp_out(color.blue), :lamp_out(color.blue), :daybreak]
}

test "running into the first black paving is a fall" {
  expect cues_of(Run {}, [(Keys { steer: :right }, 58), (Keys {}, 60)]).last() == :fell
}

test "a lit surface that she's inside is held back" {
  expect cues_of(Run { runner: Runner(-7000, 0) }, [(Keys {}, 1)]) == [:held_back]
}

const use_jar = Keys { uses_jar: true }

test "borrowing and throwing are each heard once, and a press that finds nothing isn't" {
  expect cues_of(Run {}, [(use_jar, 1), (Keys {}, 10), (use_jar, 5)])
    == [:borrowed(color.blue), :threw]
}

test "a lamp that's dark when its time comes isn't heard to go out" {
  expect cues_of(Run { tick: 180 }, [(use_jar, 1), (Keys {}, 300)])
    == [:borrowed(color.blue), :lamp_out(color.blue)]
}

test "a fall with a full jar isn't heard as a throw, unless the light is thrown in that tick" {
  var run = Run {}
  run.step(plan.street_for(1), use_jar)
  run.runner = Runner(8500, -8000)
  expect cues_of(run, [(Keys {}, 1)]) == [:fell]
  expect cues_of(run, [(use_jar, 1)]) == [:threw, :fell]
}
