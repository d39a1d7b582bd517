// Daylight comes down the street as a level line. Time is counted in ticks from the start of a run.

pub const second = 60

// The tick at which daylight comes to the pavement.
pub const daybreak = 60 * second

const fall_per_tick = 4

// Everything above this height is in daylight.
pub fn line(tick: Int) -> Int { (daybreak - tick) * fall_per_tick }

// Dawn comes down at one steady pace and never goes back up, and it's at the pavement after a
// minute.
pub proof fn comes_down_steadily(tick: Int, later: Int) {
  require tick < later
  claim line(later) < line(tick)
  claim line(tick) * daybreak == line(0) * (daybreak - tick)
  claim line(60 * second) == 0
}

// Returns a tick by which daylight has passed this height.
pub fn passes(height: Int) -> Int {
  claim line(result) < height

  daybreak - height.floor_div(fall_per_tick) + 1
}

expect line(0) == 14_400
expect line(daybreak) == 0
expect passes(3000) == 2851
