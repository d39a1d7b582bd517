// Puts a finished run into words.
import ./timing
import ../rules/dawn

pub fn headline(ticks: Int) -> Str {
  if ticks <= dawn.daybreak { "Home before dawn" } else { "Home in daylight" }
}

pub fn against_best(ticks: Int, previous_best: Int?) -> Text {
  best = previous_best else return "Your first time on this street"
  if ticks < best { return "A new best, by {gap(ticks, best)} s" }
  if ticks == best { "Level with your best" } else { "{gap(ticks, best)} s behind your best" }
}

pub fn against_lamplighter(ticks: Int, hers: Int) -> Text {
  if ticks == hers { return "Level with the lamplighter" }
  "{gap(ticks, hers)} s {if ticks < hers { "ahead of" } else { "behind" }} the lamplighter"
}

pub fn borrowings(count: Int) -> Text {
  if count == 0 { "No lamps borrowed" } else { "{count.with_noun("lamp", "lamps")} borrowed" }
}

// This is the difference between the two times as they're shown, so that a player's own sum agrees.
fn gap(one: Int, other: Int) -> Text {
  timing.decimal((timing.hundredths(one) - timing.hundredths(other)).abs())
}

expect headline(3600) == "Home before dawn" and headline(3601) == "Home in daylight"

test against_best {
  2400, none       => "Your first time on this street"
  2400, some(2490) => "A new best, by 1.50 s"
  2400, some(2400) => "Level with your best"
  2402, some(2401) => "0.02 s behind your best"
}

test borrowings {
  0 => "No lamps borrowed"
  1 => "1 lamp borrowed"
  2 => "2 lamps borrowed"
}

test against_lamplighter {
  2400, 2430 => "0.50 s ahead of the lamplighter"
  2400, 2400 => "Level with the lamplighter"
  3000, 2400 => "10.00 s behind the lamplighter"
}
