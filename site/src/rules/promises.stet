// What holds of the jar in every run, on any street and whatever keys are pressed.
import ./color { Primary }
import ./dawn { second }
import ./jar { is_one_press }
import ./lamp { Lamp }
import ./loan { Loan, is_dark }
import ./rect { Rect }
import ./route { replayed }
import ./run { FallRule }
import ./runner { Keys }
import ./scene { would_be_solid }
import ./street { Street, Surface }

// Whether every step returns, which it does unless a number overflows.
spec fn can_be_played(street: Street, route: [Keys], rule: FallRule) -> Bool {
  keys = route.last() else return true
  earlier = route[..route.size - 1]
  can_be_played(street, earlier, rule)
    and replayed(street, earlier, rule).after_step(street, keys) returns _
}

// Whether a press took this light from one of the street's lamps, and only a later press threw it.
spec fn is_honest(loan: Loan, street: Street, route: [Keys]) -> Bool {
  street.lamps.has(loan.lamp)
    and loan.lamp.shines(loan.taken_at) != color.black
    and is_pressed(route, loan.taken_at)
    and (if loan.throw is some(it) { loan.taken_at < it.at and is_pressed(route, it.at) })
}

spec fn is_pressed(route: [Keys], tick: Int) -> Bool {
  0 <= tick < route.size and route[tick].uses_jar
}

pub proof fn light_is_only_borrowed(street: Street, route: [Keys], rule: FallRule) {
  require can_be_played(street, route, rule)

  spec run = replayed(street, route, rule)
  claim every loan in run.jar.loans { is_honest(loan, street, route) }
  claim run.is_home or run.tick == route.size
  claim run.rule == rule

  if route.size > 0 {
    light_is_only_borrowed(street, route[..route.size - 1], rule)
  }
}

// However often she falls, the jar is as her last press left it: empty, or with the same light.
pub proof fn only_a_press_changes_the_jar(street: Street, route: [Keys], since: Int) {
  require can_be_played(street, route, :keeps_light) and 0 <= since <= route.size
  require every at in since..route.size { not route[at].uses_jar }

  spec run = replayed(street, route, :keeps_light)
  claim run.jar == replayed(street, route[..since], :keeps_light).jar

  if since == route.size { return }
  earlier = route[..route.size - 1]
  only_a_press_changes_the_jar(street, earlier, since)
  light_is_only_borrowed(street, earlier, :keeps_light)
}

// This also covers a run with no press at all, whose street is its own at every tick.
pub proof fn four_seconds_leave_no_trace(
  street: Street,
  route: [Keys],
  rule: FallRule,
  rect: Rect,
  tick: Int,
) {
  require can_be_played(street, route, rule)
  require every at, keys in route {
    if keys.uses_jar { at + 4 * second <= tick }
  }

  spec loans = replayed(street, route, rule).jar.loans
  claim every primary: Primary {
    street.brings(primary, rect, tick, loans) == street.brings(primary, rect, tick, [])
  }

  light_is_only_borrowed(street, route, rule)
}

// A press changes no light in the past, or for as far ahead as the picture has warned her.
proof fn no_press_cuts_a_warning(
  street: Street,
  before: [Loan],
  after: [Loan],
  pressed_at: Int,
  surface: Surface,
  tick: Int,
) {
  require is_one_press(before, after, street, pressed_at) and tick <= pressed_at + 3 * second / 4
  claim would_be_solid(street, surface, tick, after)
    == would_be_solid(street, surface, tick, before)

  prove every lamp: Lamp { is_dark(lamp, tick, after) == is_dark(lamp, tick, before) }
}

// A warning goes by the loans so far. Whatever she presses after seeing it, it comes true.
pub proof fn warnings_come_true(
  street: Street,
  route: [Keys],
  rule: FallRule,
  seen: Int,
  surface: Surface,
  tick: Int,
) {
  require can_be_played(street, route, rule)
  require 0 <= seen <= route.size and tick <= seen + 3 * second / 4

  spec loans = replayed(street, route, rule).jar.loans
  spec foreseen = replayed(street, route[..seen], rule).jar.loans
  claim would_be_solid(street, surface, tick, loans)
    == would_be_solid(street, surface, tick, foreseen)

  if seen == route.size { return }
  earlier = route[..route.size - 1]
  warnings_come_true(street, earlier, rule, seen, surface, tick)
  light_is_only_borrowed(street, earlier, rule)
  before = replayed(street, earlier, rule)
  if loans != before.jar.loans {
    no_press_cuts_a_warning(street, before.jar.loans, loans, before.tick, surface, tick)
  }
}
