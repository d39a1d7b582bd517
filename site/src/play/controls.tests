import ../rules/run { Run }
import ../streets/plan

test "the later direction wins, until it's let go" {
  var controls = Controls()
  controls.press("KeyD", :right)
  controls.press("KeyA", :left)
  expect controls.next_keys().steer == :left
  controls.release("KeyA")
  expect controls.next_keys().steer == :right
  controls.release("KeyD")
  expect controls.next_keys().steer == :straight
}

test "a button stays down while either of its keys does" {
  var controls = Controls()
  controls.press("KeyD", :right)
  controls.press("ArrowRight", :right)
  controls.release("KeyD")
  expect controls.next_keys().steer == :right
}

test "a tap between two ticks still jumps" {
  var controls = Controls()
  controls.press("Space", :jump)
  controls.release("Space")
  expect controls.next_keys().is_jumping
  expect not controls.next_keys().is_jumping
}

test "letting go and pressing again between two ticks is a new jump, but a key's repeat isn't" {
  var controls = Controls()
  controls.press("Space", :jump)
  expect controls.next_keys().is_jumping
  controls.press("Space", :jump)
  expect controls.next_keys().is_jumping
  controls.release("Space")
  controls.press("Space", :jump)
  expect not controls.next_keys().is_jumping
  expect controls.next_keys().is_jumping
}

test "two keys can take turns at jumping, though one goes down before the other is up" {
  var controls = Controls()
  controls.press("Space", :jump)
  expect controls.next_keys().is_jumping
  controls.press("KeyW", :jump)
  expect not controls.next_keys().is_jumping
  expect controls.next_keys().is_jumping
}

type Finger = first | second | third

// The first finger starts a jump. In each tick, some fingers go down or up, but never the last one
// that's holding it.
fn height_of_jump(changes: [List<Finger>]) -> Int {
  street = plan.street_for(1)
  var controls = Controls(), run = Run {}, highest = 0
  controls.press(Finger.first.name, :jump)
  for tick in 0..30 {
    for finger in changes.get(tick) else [] {
      if not controls.is_down(finger.name) {
        controls.press(finger.name, :jump, is_leaping: run.runner.is_leaping())
      } else if controls.holds.size > 1 {
        controls.release(finger.name)
      }
    }

    run.step(street, controls.next_keys())
    highest = max(highest, run.runner.body.bottom)
  }

  highest
}

test "a jump is a full one as long as some key holds it" (changes: List<List<Finger>>) {
  expect height_of_jump(changes) == 3685
}

test "a jump that a pause got in front of is made afterward, unless its key was let go meanwhile" {
  var pressed = Controls()
  pressed.press("Space", :jump)
  var tapped = pressed
  tapped.release("Space")
  for (before, now, jumps) in [
    (pressed, pressed, true),
    (tapped, tapped, true),
    (pressed, tapped, false),
  ] {
    var after = before.with_keys_of(now)
    expect after.next_keys().is_jumping == jumps
  }
}

test "a press in the last tick of a fall starts no jump at her corner, and Left still counts" {
  street = plan.street_for(1)
  var controls = Controls(), run = Run { runner: Runner(0, -7390) }
  controls.press("ArrowLeft", :left)
  controls.press("Space", :jump)
  _ = controls.next_keys()
  controls.press("KeyW", :jump)
  for _ in 0..7 { _ = controls.drive(edit run, street) }
  expect (run.falls, run.runner.x(), run.runner.body.bottom) == (1, -525, 0)
}

fn jar_ticks(edit controls: Controls) -> List<Bool> {
  List.filled_by(3, _ => controls.next_keys().uses_jar)
}

test "each press of the jar gets one tick, however long or short it is, and doesn't steer her" {
  var controls = Controls()
  controls.press("KeyA", :left)
  controls.press("KeyS", :jar)
  expect jar_ticks(edit controls) == [true, false, false] and controls.next_keys().steer == :left
  controls.press("KeyS", :jar)
  expect jar_ticks(edit controls) == [false, false, false]
  for _ in 0..2 {
    controls.press("ArrowDown", :jar)
    controls.release("ArrowDown")
  }

  expect jar_ticks(edit controls) == [true, true, false]
}
