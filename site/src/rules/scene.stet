// A scene is the street at one instant. The picture and the collisions both ask it about each
// surface, which is why they can't disagree.
import ./color { Color, Primary }
import ./loan { Loan }
import ./rect { Rect }
import ./street { Street, Surface }

// The player is warned for this many ticks before a surface changes.
pub const warning_ticks = 45

// The runner's shadow keeps the light off whatever she's inside, so it waits until she is clear.
pub data Scene { street: read Street, tick: Int, shadow: Rect, loans: [Loan] = [] }

// The color that the surface is drawn in.
pub fn Scene.color_of(self, surface: Surface) -> Color {
  claim every primary: Primary {
    result.has(primary)
      == (surface.paint.has(primary)
        and @street.brings(primary, surface.rect, @tick, @loans)
        and not surface.rect.overlaps(@shadow))
  }

  if surface.rect.overlaps(@shadow) { return color.black }
  surface.paint.under(@street.light_on(surface.rect, @tick, @loans))
}

pub spec fn would_be_solid(street: Street, surface: Surface, tick: Int, loans: [Loan]) -> Bool {
  any primary: Primary {
    surface.paint.has(primary) and street.brings(primary, surface.rect, tick, loans)
  }
}

pub fn Scene.is_solid(self, surface: Surface) -> Bool {
  // The picture and the collisions agree.
  claim result == (@color_of(surface) != color.black)

  // Nothing is ever solid around the runner.
  claim if surface.rect.overlaps(@shadow) { not result }

  // Anything else is solid exactly when it reflects a color of the light that reaches it.
  claim if not surface.rect.overlaps(@shadow) {
    result == would_be_solid(@street, surface, @tick, @loans)
  }

  @color_of(surface) != color.black
}

// Whether the surface would be solid if the runner weren't in it.
pub fn Scene.is_waiting(self, surface: Surface) -> Bool {
  claim result == (would_be_solid(@street, surface, @tick, @loans) and not @is_solid(surface))

  surface.rect.overlaps(@shadow) and reflects(@street, surface, @tick, @loans)
}

pub fn Scene.is_about_to_change(self, surface: Surface) -> Bool {
  // Nothing gives way or closes without a full warning, even for one tick, and no warning is false.
  claim result == (any later in @tick..=@tick + warning_ticks {
    would_be_solid(@street, surface, later, @loans)
      != would_be_solid(@street, surface, @tick, @loans)
  })

  // This is asked of every surface in every frame, so its lamps are found just once.
  lighting = @street.lighting_of(surface.rect)
  reflects_now = reflects(lighting, surface, @tick, @loans)
  prove reflects_now == would_be_solid(@street, surface, @tick, @loans)
  for later in @tick..=@tick + warning_ticks {
    reflects_then = reflects(lighting, surface, later, @loans)
    prove reflects_then == would_be_solid(@street, surface, later, @loans)
    if reflects_then != reflects_now { return true }
  }

  false
}

fn reflects(street: Street, surface: Surface, tick: Int, loans: [Loan]) -> Bool {
  claim result == would_be_solid(street, surface, tick, loans)

  surface.paint.under(street.light_on(surface.rect, tick, loans)) != color.black
}
