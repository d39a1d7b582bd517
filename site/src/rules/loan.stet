// A loan is the light that she took from a lamp, and what became of it. A run's loans are all that
// makes its night differ from the street's own.
import ./color { Color, Primary }
import ./dawn { second }
import ./lamp { Beam, Lamp }
import ./rect { Rect, meter }
import ./scene { warning_ticks }

// A press can't show until the tick after it, so that's where its warning starts.
const delay = 1 + warning_ticks

// A lamp is dark for this long, and a thrown light shines for this long.
pub const span = 3 * second

// A press shows from the next tick. After 0.75 s it darkens a lamp, or lights a place, for 3 s.
pub spec fn is_in_effect(pressed_at: Int, tick: Int) -> Bool {
  3 * second / 4 <= tick - (pressed_at + 1) < 15 * second / 4
}

// The light left her at this tick, when the middle of her feet was at this point.
pub data Throw { at: Int, x: Int, y: Int, goes_left: Bool }

pub fn Throw.lands_at(self) -> Int { @at + delay }

pub fn Throw.out_at(self) -> Int { @lands_at() + span }

pub fn Throw.shines(self, tick: Int) -> Bool {
  claim result == is_in_effect(@at, tick)

  @lands_at() <= tick < @out_at()
}

pub fn Throw.beam(self) -> Beam {
  claim result.x == if @goes_left { @x - 9000 } else { @x + 9000 }
  claim result.top == @y + 4000 and result.top - result.bottom == 8000
  claim 2 * result.mouth == 400 and 2 * result.spread == 10_000

  x = @x + if @goes_left { -9 * meter } else { 9 * meter }
  Beam { x, top: @y + 4 * meter, bottom: @y - 4 * meter, mouth: 200, spread: 5 * meter }
}

// The throw is part of the loan, so no light is thrown twice, or without having been borrowed.
pub data Loan { lamp: Lamp, taken_at: Int, throw: Throw? = none } where lamp.fixture != :street_lamp

pub fn Loan.color(self) -> Color {
  claim result == @lamp.shines(@taken_at)

  @lamp.shines(@taken_at)
}

pub fn Loan.dark_at(self) -> Int { @taken_at + delay }

pub fn Loan.ends_at(self) -> Int { @dark_at() + span }

// Whether the lamp counts as borrowed, which it does from the press until the end of its darkness.
pub fn Loan.holds(self, lamp: Lamp, tick: Int) -> Bool {
  claim result == (lamp == @lamp and 0 <= tick - (@taken_at + 1) < 15 * second / 4)

  @taken_at < tick < @ends_at() and lamp == @lamp
}

fn Loan.darkens(self, lamp: Lamp, tick: Int) -> Bool {
  @dark_at() <= tick < @ends_at() and lamp == @lamp
}

// Whether the light has been thrown and is shining on this place, and the lamp showed this primary
// when it was taken.
pub spec fn Loan.brings(self, primary: Primary, rect: Rect, tick: Int) -> Bool {
  @throw is some(it)
    and is_in_effect(it.at, tick)
    and it.beam().touches(rect)
    and @lamp.shines(@taken_at).has(primary)
}

pub fn Loan.light_on(self, rect: Rect, tick: Int) -> Color {
  claim every primary: Primary { result.has(primary) == @brings(primary, rect, tick) }

  throw = @throw else return color.black
  if throw.shines(tick) and throw.beam().touches(rect) { @color() } else { color.black }
}

// The loan that this lamp is on, if it's borrowed.
pub fn loan_of(lamp: Lamp, tick: Int, loans: [Loan]) -> read Loan? {
  loans.last_where(loan => loan.holds(lamp, tick))
}

pub spec fn is_dark(lamp: Lamp, tick: Int, loans: [Loan]) -> Bool {
  any loan in loans { loan.lamp == lamp and is_in_effect(loan.taken_at, tick) }
}

// What a lamp shows in a night with these loans.
pub fn light_of(lamp: Lamp, tick: Int, loans: [Loan]) -> Color {
  claim result == if is_dark(lamp, tick, loans) { color.black } else { lamp.shines(tick) }

  if loans.any(loan => loan.darkens(lamp, tick)) { color.black } else { lamp.shines(tick) }
}
