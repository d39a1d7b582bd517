// Sparks are worked out from the tick alone, so they need no state and they stop for a pause.
import browser
import math { tau }
import ./ink { Ink, Pen, scatter }

const lifetime = 50

// Draws a shower that began `age` ticks ago, if it's still falling.
pub fn draw(pen: Pen, x: Int, y: Int, light: Ink, age: Int) {
  if not 0 <= age < lifetime { return }
  time = F64(age)
  pen.fill_style = light.css(alpha: 1.0 - time / F64(lifetime))
  for spark in 0..18 {
    angle = tau * scatter(spark, x)
    speed = 12.0 + 40.0 * scatter(spark, y)
    ink.disc(
      pen,
      F64(x) + angle.cos() * speed * time,
      F64(y) + angle.sin() * speed * time - time * time * 0.9,
      45.0,
    )
  }
}
