// A loan is the light that she took from a lamp, and what became of it. A run's loans are all that
// makes its night differ from the street's own.
import ./color { Color }
import ./dawn { second }
import ./lamp { Beam, Lamp }
import ./rect { Rect, meter }
import ./scene { warning_ticks }

// A press can't show until the tick after it, so that's where its warning starts.
const delay = 1 + warning_ticks

// A lamp is dark for this long, and a thrown light shines for this long.
pub const span = 3 * second

// The light left her at this tick, when the middle of her feet was at this point.
pub data Throw { at: Int, x: Int, y: Int, goes_left: Bool }

pub fn Throw.lands_at(self) -> Int { @at + delay }

pub fn Throw.out_at(self) -> Int { @lands_at() + span }

pub fn Throw.shines(self, tick: Int) -> Bool {
  // It flies for 0.75 s from the tick after the press, and then shines for 3 s.
  claim result == (3 * second / 4 <= tick - (@at + 1) < 15 * second / 4)

  @lands_at() <= tick < @out_at()
}

pub fn Throw.beam(self) -> Beam {
  claim result.x == if @goes_left { @x - 9000 } else { @x + 9000 }
  claim result.top == @y + 4000 and result.top - result.bottom == 8000
  claim 2 * result.mouth == 400 and 2 * result.spread == 10_000

  x = @x + if @goes_left { -9 * meter } else { 9 * meter }
  Beam { x, top: @y + 4 * meter, bottom: @y - 4 * meter, mouth: 200, spread: 5 * meter }
}

// The throw is part of the loan, so no light is thrown twice, or without having been borrowed.
pub data Loan { lamp: Lamp, taken_at: Int, throw: Throw? = none } where lamp.fixture != :street_lamp

pub fn Loan.color(self) -> Color {
  claim result == @lamp.shines(@taken_at)

  @lamp.shines(@taken_at)
}

pub fn Loan.dark_at(self) -> Int { @taken_at + delay }

pub fn Loan.ends_at(self) -> Int { @dark_at() + span }

// Whether the lamp counts as borrowed, which it does from the press until the end of its darkness.
pub fn Loan.holds(self, lamp: Lamp, tick: Int) -> Bool {
  claim result == (lamp == @lamp and 0 <= tick - (@taken_at + 1) < 15 * second / 4)

  @taken_at < tick < @ends_at() and lamp == @lamp
}

pub fn Loan.darkens(self, lamp: Lamp, tick: Int) -> Bool {
  // The lamp shines on for 0.75 s from the tick after the press, and is then dark for 3 s.
  claim result == (lamp == @lamp and 3 * second / 4 <= tick - (@taken_at + 1) < 15 * second / 4)

  @dark_at() <= tick < @ends_at() and lamp == @lamp
}

// Whether the light has been thrown, and is shining on this place.
pub fn Loan.lights(self, rect: Rect, tick: Int) -> Bool {
  claim result == (@throw is some(it) and it.shines(tick) and it.beam().touches(rect))

  throw = @throw else return false
  throw.shines(tick) and throw.beam().touches(rect)
}

// The loan that this lamp is on, if it's borrowed.
pub fn loan_of(lamp: Lamp, tick: Int, loans: [Loan]) -> read Loan? {
  loans.last_where(loan => loan.holds(lamp, tick))
}

// What a lamp shows in a night with these loans.
pub fn light_of(lamp: Lamp, tick: Int, loans: [Loan]) -> Color {
  claim result
    == if any loan in loans { loan.darkens(lamp, tick) } { color.black } else { lamp.shines(tick) }

  if loans.any(loan => loan.darkens(lamp, tick)) { color.black } else { lamp.shines(tick) }
}
