import ../rules/dawn { daybreak, second }

const tick_ms = 1000.0 / F64(second)

// After a stall, the game slows down instead of leaping ahead of the player.
const longest_frame_ms = 120.0

// Deals out ticks at a steady rate, whatever the screen's rate is.
pub type Pacer { last_frame: F64, owed_ms: F64 = 0.0 }

pub fn Pacer.new(now: F64) -> Pacer { Pacer { last_frame: now } }

// Rounding to the nearest tick keeps a 60 Hz screen at one tick a frame, though its frames jitter.
pub fn Pacer.ticks_until(edit self, now: F64) -> Int {
  @owed_ms += min(now - @last_frame, longest_frame_ms)
  @last_frame = now
  ticks = (@owed_ms / tick_ms).round().to_int_clamped(0, second)
  @owed_ms -= F64(ticks) * tick_ms
  ticks
}

// Times that differ by a tick never read the same.
pub fn hundredths(ticks: Int) -> Int { ticks * 100 / second }

pub fn decimal(count: Int) -> Text { "{count / 100}.{(count % 100).zero_pad(2)}" }

pub fn seconds(ticks: Int) -> Text { decimal(hundredths(ticks)) }

pub fn until_daybreak(tick: Int) -> Text {
  if tick > daybreak { return "Daylight" }
  "Dawn in {(daybreak - tick).ceil_div(second)} s"
}

test until_daybreak {
  0    => "Dawn in 60 s"
  59   => "Dawn in 60 s"
  60   => "Dawn in 59 s"
  3599 => "Dawn in 1 s"
  3601 => "Daylight"
}

test seconds {
  0    => "0.00"
  1    => "0.01"
  63   => "1.05"
  2465 => "41.08"
  7200 => "120.00"
}

test "a second is 60 ticks on any screen" {
  rate = each(10, 30, 60, 75, 144, 240)
  var pacer = Pacer(0.0), ticks = 0
  for frame in 1..=rate { ticks += pacer.ticks_until(F64(frame) * 1000.0 / F64(rate)) }
  expect ticks == 60
}

test "a long stall counts as a short one" {
  var pacer = Pacer(0.0)
  expect pacer.ticks_until(5000.0) == 7
}
