import ../rules/runner { Keys }
import ../streets/plan

test "a press takes away no hint but the jar's own, and an earlier one doesn't come back" {
  street = plan.street_for(1)
  var hints = Hints(), run = Run {}
  hints.notice(:fell, 0)
  run.step(street, Keys { uses_jar: true })
  hints.notice_jar(run, street)
  expect hints.current(run.tick) == :falling
  run.tick = read_for
  hints.notice_jar(run, street)
  expect hints.current(run.tick) == :throwing
  run.step(street, Keys { uses_jar: true })
  hints.notice_jar(run, street)
  expect hints.current(run.tick) is none

  // There's nothing left to read, so the next needn't wait.
  hints.notice(:met_wall, run.tick)
  hints.notice_jar(run, street)
  expect hints.current(run.tick) == :climbing
}
