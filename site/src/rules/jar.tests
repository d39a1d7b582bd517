// The jar on street 1, whose market has the blue OPEN sign at 5.5 m and the green TAXI at 9.5 m.
import ./color { black, blue, green }
import ./dawn { second }
import ./run { Run }
import ./runner { Keys }
import ./street { Kind, Surface }
import ../streets/plan

data Trial { run: Run = Run {}, street: Street = plan.street_for(1) }

fn standing_at(x: Int, tick: Int, y: Int = 0) -> Trial {
  Trial { run: Run { runner: Runner(x, y), tick } }
}

// Times are in hundredths of a second.
fn Trial.until(edit self, time: Int, keys: Keys = Keys {}) {
  while @run.tick < time * second / 100 { @run.step(@street, keys) }
}

fn Trial.press(edit self) { @run.step(@street, Keys { uses_jar: true }) }

fn Trial.marked(self) -> Int? { @run.marked_lamp(@street)?.beam.x }

fn Trial.find(self, kind: Kind, left: Int) -> Surface {
  @street.surfaces.first_where(it => it.kind == kind and it.rect.left == left)
    else panic("the street has one there")
}

// The color of each slab of paving between two places, and whether it has a warning.
fn Trial.paving(self, from: Int, to: Int) -> List<(Color, Bool)> {
  scene = @run.scene(@street)
  @street.surfaces
    .filter(it => it.rect.top == 0 and from <= it.rect.left and it.rect.right <= to)
    .map(it => (scene.color_of(it), scene.is_about_to_change(it)))
}

fn Trial.colors(self, from: Int, to: Int) -> List<Color> { @paving(from, to).map(it => it.0) }

test "at the start she borrows OPEN, which is dark for a while and still goes out on time" {
  var it = Trial {}
  expect it.marked() == 5500 and it.run.jar.light() is none
  it.press()
  expect it.marked() is none and it.run.jar.light() == blue
  for (time, shown, is_warned) in [
    (50, blue, true),
    (100, black, false),
    (350, black, true),
    (400, blue, false),
    (499, blue, true),
  ] {
    it.until(time)
    expect (time, it.paving(1500, 7500)) == (time, List.filled(3, (shown, is_warned)))
    expect it.colors(9500, 25_500) == List.filled(8, blue)
  }

  it.until(532)
  expect it.run.tick == 319 and it.colors(1500, 7500) == [blue, blue, blue]
  it.until(534)
  expect it.colors(1500, 7500) == [black, black, black] and it.run.jar.light() == blue
}

test "a throw lights the blue paving under it for three seconds, and can't be taken back" {
  var it = Trial {}
  it.press()
  it.until(600)
  it.press()
  beam = it.run.jar.loans[0].throw?.beam()
  expect it.run.jar.light() is none and beam?.x == 9000 and beam?.top == 4000
  it.until(650)
  quiet = (black, false)
  warned = (black, true)
  expect it.paving(3500, 15_500) == [quiet, warned, quiet, warned, warned, quiet]
  it.until(700)
  before = it.run.jar
  it.press()
  expect it.run.jar == before
  for time in [700, 950] {
    it.until(time)
    expect it.colors(3500, 15_500) == [black, blue, black, blue, blue, black]
    expect it.run.scene(it.street).color_of(it.find(:awning, 6500)) == black
  }

  it.until(1000)
  expect it.colors(3500, 15_500) == List.filled(6, black)
}

// She borrows OPEN while she stands on paving that it lights.
fn about_to_fall() -> Trial {
  var it = Trial {}
  it.until(50, keys: Keys { steer: :right })
  it.until(300)
  expect it.run.runner.x() == 4500
  it.press()
  it
}

test "a fall keeps the light in the jar, and the lamp stays dark" {
  var it = about_to_fall()
  expect it.run.jar.light() == blue
  it.until(400)
  expect it.colors(3500, 5500) == [black]
  it.until(450)
  expect it.run.runner.x() == 0 and it.run.jar.light() == blue
  for time in [450, 700] {
    it.until(time)
    expect it.colors(1500, 7500) == [black, black, black] and it.marked() is none
  }
}

test "a light that was kept through a fall is thrown in the usual way, and only once" {
  var it = about_to_fall()
  it.until(600)
  it.press()
  beam = it.run.jar.loans[0].throw?.beam()
  expect it.run.jar.light() is none and beam?.x == 9000 and beam?.top == 4000
  for (time, slab) in [
    (650, (black, true)),
    (700, (blue, false)),
    (950, (blue, true)),
    (1000, (black, false)),
  ] {
    it.until(time)
    expect (time, it.paving(5500, 7500) + it.paving(9500, 13_500)) == (time, List.filled(3, slab))
    before = it.run.jar
    it.press()
    expect it.run.jar == before
  }
}

test "the jar stays blue through three falls, and no lamp is marked while it's full" {
  var it = Trial {}
  it.press()
  while it.run.tick < 4 * second {
    it.run.step(it.street, Keys { steer: if 60 <= it.run.tick < 210 { :right } else { :straight } })
    expect it.run.jar.light() == blue and it.marked() is none
  }

  expect it.run.falls == 3 and it.run.runner.x() == 1350
  expect Jar().marked_lamp(it.street, it.run.runner, it.run.tick)?.beam.x == 5500
}

test "a light that she threw before a fall doesn't come back, and shines for its time" {
  var it = about_to_fall()
  it.until(350)
  it.press()
  it.until(450)
  expect it.run.falls == 1 and it.run.runner.x() == 0 and it.run.jar.light() is none
  expect it.run.jar.loans[0].throw?.beam().x == 13_500
  for (time, shown) in [(550, blue), (700, blue), (750, black)] {
    it.until(time)
    expect (time, it.colors(9500, 17_500)) == (time, List.filled(4, shown))
  }
}

test "a press in the tick of a fall throws from where she was, and she then faces right" {
  var it = about_to_fall()
  it.until(400)
  left = Keys { steer: :left }
  while it.run.after_step(it.street, left).falls == 0 { it.run.step(it.street, left) }

  before = it.run
  it.run.step(it.street, Keys { ..left, uses_jar: true })
  expect it.run.falls == 1 and it.run.jar.light() is none and not it.run.runner.faces_left
  beam = it.run.jar.loans[0].throw?.beam()
  expect beam?.x == before.runner.x() - 9000 and beam?.top == before.runner.body.bottom + 4000
}

// No lamp of street 1 shines that far down, so OPEN is given a longer beam.
test "a press in the tick of a fall borrows, and the light is kept" {
  var it = standing_at(5500, 0, y: -8000)
  open = Trial {}.run.marked_lamp(it.street) else panic("OPEN is marked at the start")
  it.street.lamps = [Lamp { ..open, beam: lamp.Beam { ..open.beam, bottom: -9000 } }]
  it.press()
  expect it.run.falls == 1 and it.run.jar.light() == blue
}

test "midway between two signs she takes the right one, and keeps the color that it showed" {
  expect standing_at(66_499, 750).marked() == 62_500
  var it = standing_at(66_500, 750)
  expect it.marked() == 70_500
  it.press()
  for (time, shown) in [(1450, black), (1650, green), (1850, blue)] {
    it.until(time)
    expect (time, it.colors(69_500, 71_500)) == (time, [shown])
    expect it.run.jar.light() == green and it.run.runner == standing_still(66_500)
  }
}

fn standing_still(x: Int) -> Runner {
  var it = standing_at(x, 0)
  it.until(100)
  it.run.runner
}

test "a shutter waits for her under a thrown light, and is then solid until that goes out" {
  var it = Trial {}
  it.press()
  it.run.runner = Runner(each(120_475, 121_000, 121_475), 0)
  it.run.tick = 20 * second - 6
  right = Keys { steer: :right }
  it.until(2000, keys: right)
  expect 121_000 <= it.run.runner.x() <= 122_000 and it.run.runner.speed_x == runner.top_speed
  it.run.step(it.street, Keys { ..right, uses_jar: true })
  while it.run.runner.x() < 127_600 { it.run.step(it.street, right) }

  shutter = it.find(:shutter, 127_500)
  for time in [2077, 2200] {
    it.until(time)
    expect it.run.scene(it.street).is_waiting(shutter)
    expect it.run.scene(it.street).color_of(shutter) == black
  }

  while it.run.runner.body.overlaps(shutter.rect) { it.run.step(it.street, right) }
  expect it.run.scene(it.street).color_of(shutter) == blue
  it.until(2375, keys: Keys { steer: :left })
  expect it.run.runner.body.left == 128_500 and it.run.scene(it.street).is_solid(shutter)
  it.until(2377)
  expect not it.run.scene(it.street).is_solid(shutter)
}

test "she can borrow again at once, but not from a lamp until it's back" {
  var it = standing_at(4500, 0)
  for _ in 0..5 { it.press() }
  expect it.run.jar.loans.map(loan => (loan.color(), loan.throw?.at)) == [(blue, 1), (green, 3)]

  var again = Trial {}
  for _ in 0..226 { again.press() }
  expect again.run.jar.loans.size == 1 and again.marked() == 5500
}

test "neither a street lamp nor daylight can be taken" {
  var it = standing_at(54_000, each(0, 65 * second))
  it.press()
  expect it.marked() is none and it.run.jar == Jar()
}

test "a throw goes the way that she faces, and outlasts a fall" {
  var it = standing_at(4500, 0, y: 2000)
  it.press()
  it.run.step(it.street, Keys { steer: :left })
  it.press()
  beam = it.run.jar.loans[0].throw?.beam()
  expect beam?.x == 4475 - 9000 and beam?.top == 6000
  it.run.runner = Runner(8500, -8000)
  it.until(100)
  expect it.run.falls == 1
    and it.run.jar.loans[0].light_on(Runner(-4500, 0).body, it.run.tick) == blue
}
