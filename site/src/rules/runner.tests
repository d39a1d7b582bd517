import ./color { Color, green, red, white }
import ./lamp { Beam, Lamp }
import ./street { Street, Surface }

const idle = Keys {}
const run_right = Keys { steer: :right }
const leap = Keys { is_jumping: true }
const leap_right = Keys { steer: :right, is_jumping: true }

const floor = Rect { left: -20_000, right: 20_000, bottom: -600, top: 0 }
const wall = Rect { left: 3000, right: 4000, bottom: 0, top: 9000 }

// A runner in a small street that's all under one green lamp.
data Trial { street: Street, runner: Runner = Runner(0, 0), tick: Int = 0, highest: Int = 0 }

fn trial(painted: [(Rect, Color)], out_at: Int = 9999) -> Trial {
  beam = Beam { x: 0, top: 12_000, bottom: -1000, mouth: 30_000, spread: 30_000 }
  street = Street {
    surfaces: painted.map(((rect, paint)) => Surface { kind: :wall, rect, paint }),
    lamps: [Lamp { fixture: :lantern, beam, color: green, out_at }],
    door: wall,
  }

  Trial { street }
}

fn Trial.hold(edit self, keys: Keys, ticks: Int) {
  for _ in 0..ticks {
    @runner.step(Scene { street: @street, tick: @tick, shadow: @runner.body }, keys)
    @tick += 1
    @highest = max(@highest, @runner.body.bottom)
  }
}

test "a lit wall stops her, and she runs through a black one" {
  var stopped = trial([(floor, white), (wall, green)])
  stopped.hold(run_right, 60)
  expect stopped.runner.body.right == 3000

  // She covers 25 + 50 + 75 + 100 + 125 mm while she speeds up, and then 150 mm a tick.
  var through = trial([(floor, white), (wall, red)])
  through.hold(run_right, 60)
  expect through.runner.x() == 375 + 55 * 150
}

test "she falls in the very tick that the lamp goes out" {
  var it = trial([(floor, white)], out_at: 10)
  it.hold(idle, 10)
  expect it.runner.body.bottom == 0 and it.runner.footing == :ground
  it.hold(idle, 1)
  expect it.runner.body.bottom == -15 and it.runner.footing == :air
}

test "a held jump clears a storey, and a tap doesn't" {
  var held = trial([(floor, white)])
  held.hold(leap, 100)
  expect 3000 < held.highest < 3800

  // Holding the key doesn't jump again.
  expect held.runner.footing == :ground

  var tapped = trial([(floor, white)])
  tapped.hold(leap, 1)
  tapped.hold(idle, 60)
  expect 500 < tapped.highest < 1200
}

test "a jump works just after she leaves a ledge, but not in mid-air" {
  for (late, does_jump) in [(4, true), (8, false)] {
    var it = trial([(Rect { ..floor, right: 1000 }, white)])
    while it.runner.footing == :ground { it.hold(run_right, 1) }
    it.hold(run_right, late)
    it.hold(leap_right, 1)
    expect (it.runner.speed_y > 0) == does_jump
  }
}

test "a jump that's pressed just before she lands isn't lost" {
  var it = trial([(floor, white)])
  it.runner = Runner(0, 2000)
  it.hold(idle, 14)
  expect it.runner.footing == :air
  it.hold(leap, 6)
  expect it.runner.speed_y > 0
}

test "she climbs a lit wall by jumping off it again and again, but not a black one" {
  for (paint, does_climb) in [(green, true), (red, false)] {
    var it = trial([(floor, white), (wall, paint)])
    for _ in 0..12 {
      it.hold(leap_right, 16)
      it.hold(run_right, 1)
    }

    expect (it.highest >= 9000) == does_climb
  }
}

test "quick taps climb a wall too, at any rate that a person might tap" {
  gap = each(8, 12, 16, 20)
  var it = trial([(floor, white), (wall, green)])
  while it.tick < 360 {
    it.hold(leap_right, 4)
    it.hold(run_right, gap - 4)
  }

  expect it.highest >= 9000
}

test "dawn waits for her to leave a shutter, and then shuts it behind her" {
  var it = trial([(floor, white), (wall, red)])
  it.runner = Runner(3500, 0)

  // Daylight comes to the top of the wall at tick 1351.
  it.hold(idle, 1400)
  it.hold(run_right, 20)
  expect it.runner.body.left > 4000
  it.hold(Keys { steer: :left }, 60)
  expect it.runner.body.left == 4000
}
