// A thrown light, on its way and where it hangs. Its beam is drawn with those of the lamps.
import browser
import ./ink { Ink, Pen }
import ./lamps
import ../rules/loan { Throw }
import ../rules/runner
import ../rules/scene { Scene }

// Where the light is at this tick, if it has left her and hasn't gone out.
pub fn place_of(throw: Throw, tick: Int) -> (F64, F64)? {
  if not throw.at < tick < throw.out_at() { return none }
  share = min(F64(tick - throw.at) / F64(throw.lands_at() - throw.at), 1.0)
  (beam, start) = (throw.beam(), throw.y + runner.height / 2)
  (
    F64(throw.x) + F64(beam.x - throw.x) * share,
    F64(start) + F64(beam.top - start) * share + 6000.0 * share * (1.0 - share),
  )
}

// These go in front of the surfaces, since a light may hang inside a wall. They have no glow, which
// would color a black one.
pub fn draw(pen: Pen, scene: Scene) {
  for loan in scene.loans {
    throw = loan.throw else continue
    (x, y) = place_of(throw, scene.tick) else continue
    light = Ink.of(loan.color())
    for (paint, radius) in [(ink.night.css(), 250.0), (light.css(), 210.0), (Text("#fff"), 80.0)] {
      pen.fill_style = paint
      ink.disc(pen, x, y, radius)
    }

    lamps.draw_countdown(pen, throw.beam(), loan.color(), throw.out_at() - scene.tick)
  }
}
