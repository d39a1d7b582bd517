test "the later direction wins, until it's let go" {
  var controls = Controls()
  controls.press("KeyD", :right)
  controls.press("KeyA", :left)
  expect controls.next_keys().steer == :left
  controls.release("KeyA")
  expect controls.next_keys().steer == :right
  controls.release("KeyD")
  expect controls.next_keys().steer == :straight
}

test "a button stays down while either of its keys does" {
  var controls = Controls()
  controls.press("KeyD", :right)
  controls.press("ArrowRight", :right)
  controls.release("KeyD")
  expect controls.next_keys().steer == :right
}

test "a tap between two ticks still jumps" {
  var controls = Controls()
  controls.press("Space", :jump)
  controls.release("Space")
  expect controls.next_keys().is_jumping
  expect not controls.next_keys().is_jumping
}

test "letting go and pressing again between two ticks is a new jump, but a key's repeat isn't" {
  var controls = Controls()
  controls.press("Space", :jump)
  expect controls.next_keys().is_jumping
  controls.press("Space", :jump)
  expect controls.next_keys().is_jumping
  controls.release("Space")
  controls.press("Space", :jump)
  expect not controls.next_keys().is_jumping
  expect controls.next_keys().is_jumping
}
