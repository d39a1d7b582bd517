// Compares the light in random runs with a plain model, which counts down instead of keeping loans.
import random
import ./color { black, white }
import ./run { Run }
import ./runner { Keys, Runner, Steer }
import ./street { Street }
import ../streets/plan { Number }

// Each count starts at 225 ticks, which are 45 of warning and then 180 of dark or light.
data Hanging { beam: Beam, shade: Color, count: Int }

data Model { counts: List<Int>, jar: Color? = none, hanging: List<Hanging> = [] }

fn Model.choice(self, street: Street, run: Run) -> Int? {
  var best: Int? = none, best_score = 0
  for i, lamp in street.lamps {
    if lamp.fixture == :street_lamp or run.tick >= lamp.out_at or @counts[i] > 0 { continue }
    if not lamp.beam.touches(run.runner.body) { continue }
    offset = lamp.beam.x - run.runner.x()
    score = 2 * offset.abs() + if offset < 0 { 1 } else { 0 }
    if best is none or score < best_score { (best, best_score) = (some(i), score) }
  }

  best
}

fn Model.step(edit self, street: Street, before: Run, keys: Keys) {
  choice = @choice(street, before)
  for edit count in @counts { count -= 1 }
  for edit light in @hanging { light.count -= 1 }
  if not keys.uses_jar { return }
  if @jar.take() is some(shade) {
    her = before.runner
    (x, top) = (her.x() + if her.faces_left { -9000 } else { 9000 }, her.body.bottom + 4000)
    beam = Beam { x, top, bottom: top - 8000, mouth: 200, spread: 5000 }
    @hanging.push(Hanging { beam, shade, count: 225 })
  } else if choice is some(i) {
    @jar = street.lamps[i].shines(before.tick)
    @counts[i] = 225
  }
}

fn Model.light_on(self, street: Street, rect: Rect, tick: Int) -> Color {
  var light = if rect.top > dawn.line(tick) { white } else { black }
  for i, lamp in street.lamps {
    if lamp.beam.touches(rect) and not 0 < @counts[i] <= 180 {
      light = light.plus(lamp.shines(tick))
    }
  }

  for it in @hanging {
    if it.beam.touches(rect) and 0 < it.count <= 180 { light = light.plus(it.shade) }
  }

  light
}

// Returns how many lights she threw.
fn expect_as_the_model(number: Number, seed: Int) -> Int {
  street = plan.street_for(number)
  var rng = random.new(seed), keys = Keys {}
  corner = street.corners[rng.below(street.corners.size - 1)]
  var run = Run { runner: Runner(corner, 0), tick: rng.below(dawn.daybreak), corner }
  var model = Model { counts: List.filled(street.lamps.size, 0) }
  near = street.surfaces.filter(it => corner - 15_000 < it.rect.left < corner + 50_000)
  for _ in 0..600 {
    if rng.below(15) == 0 {
      steer = [Steer.right, :right, :left, :straight][rng.below(4)]
      keys = Keys { steer, is_jumping: rng.below(2) == 0 }
    }

    keys.uses_jar = rng.below(30) == 0
    before = run
    run.step(street, keys)
    model.step(street, before, keys)
    expect run.jar.light() == model.jar
    for surface in near {
      lit = surface.paint.under(model.light_on(street, surface.rect, run.tick))
      due = if surface.rect.overlaps(run.runner.body) { black } else { lit }
      expect run.scene(street).color_of(surface) == due
    }

    if run.is_home { break }
  }

  model.hanging.size
}

test "the jar and every surface are as the model has them, in each tick" (
  number: Number,
  seed: u8,
) {
  set_time_limit(120s)
  _ = expect_as_the_model(number, seed)
}

test "those runs throw many lights" {
  expect List.filled_by(20, seed => expect_as_the_model(1, seed)).sum() > 30
}
