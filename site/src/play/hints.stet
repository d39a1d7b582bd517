// One line of advice at a time, for someone who has yet to get home. Each is given once in a run.
import ./cues { Cue }
import ../rules/dawn
import ../rules/run { Run }
import ../rules/street { Street }

// With its key or pad, each has to fit in two short lines above the roofs of a phone on its side.
pub table Hint | words: Str {
  falling      | "Black things can't hold you. A fall only costs time."
  climbing     | "Jump again while you're against a wall, and again, to climb it."
  lamps        | "The lamps are going out. A crawling outline is about to change."
  waiting      | "Nothing turns solid until you're clear of it."
  daylight     | "In daylight, all is solid. If a shutter has closed, go over the top."
  borrowing    | "Borrow the marked lamp's light to open what it lit."
  throwing     | "Throw the light to bridge a gap for three seconds."
}

const shown_for = 5 * dawn.second

// A hint gets this long to be read before another may replace it.
const read_for = 3 * dawn.second

// The line that's shown before the clock starts has only just told of the jar.
const first_reminder = 2 * dawn.second

pub type Hints { given: List<Hint> = [], latest: Hint? = none, given_at: Int = 0 }

pub fn Hints.new() -> Hints { Hints {} }

pub fn Hints.notice(edit self, cue: Cue, tick: Int) {
  hint: Hint = match cue {
    :fell => :falling
    :met_wall => :climbing
    :lamp_out(_) => :lamps
    :held_back => :waiting
    :daybreak => :daylight
    :jumped | :kicked_off | :landed | :borrowed(_) | :threw | :got_home => return
  }

  @give(hint, tick)
}

// These are tried in every tick that they apply to, so they wait for another hint to be read.
pub fn Hints.notice_jar(edit self, run: Run, street: Street) {
  // No hint is left up whose key would do the opposite of what it says.
  claim every tick: Int {
    @current(tick) != if run.jar.is_full { Hint.borrowing } else { Hint.throwing }
  }

  untrue = if run.jar.is_full { Hint.borrowing } else { Hint.throwing }
  if @latest == untrue { @latest = none }
  is_unused = run.jar.loans.is_empty() and run.tick >= first_reminder
  if is_unused and run.marked_lamp(street) is not none { @give(:borrowing, run.tick) }
  if run.jar.is_full { @give(:throwing, run.tick) }
}

fn Hints.give(edit self, hint: Hint, tick: Int) {
  if @given.has(hint) or (@latest is not none and tick < @given_at + read_for) { return }
  @given.push(hint)
  @latest = hint
  @given_at = tick
}

pub fn Hints.current(self, tick: Int) -> Hint? {
  if tick < @given_at + shown_for { @latest } else { none }
}

test "a hint is given once, has time to be read, and then goes" {
  var hints = Hints()
  expect hints.current(0) is none
  hints.notice(:fell, 100)
  hints.notice(:met_wall, 279)
  expect hints.current(399) == :falling and hints.current(400) is none
  hints.notice(:fell, 500)
  expect hints.current(500) is none
  hints.notice(:met_wall, 500)
  expect hints.current(500) == :climbing
}
