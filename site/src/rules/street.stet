import ./color { Color, Primary }
import ./dawn
import ./lamp { Lamp }
import ./loan { Loan, is_dark, light_of }
import ./rect { Rect }

// The kind only changes how a surface is decorated. They all obey the same rule.
pub type Kind = paving | awning | wall | shutter | ledge | roof | plank

// A surface is lit as a whole, by any light that touches it.
pub data Surface { kind: Kind, rect: Rect, paint: Color }

// The runner starts at x = 0.
pub data Street {
  surfaces: List<Surface>,
  lamps: List<Lamp>,
  door: Rect,
  // Each corner is the x of a street lamp, whose paving is solid all night.
  corners: List<Int> = [],
  // The house fronts are far behind her, and are only scenery.
  fronts: List<Rect> = [],
}

// Whether daylight, a lamp or a thrown light brings this primary to a place.
pub spec fn Street.brings(self, primary: Primary, rect: Rect, tick: Int, loans: [Loan]) -> Bool {
  rect.top > dawn.line(tick)
    or (any lamp in @lamps {
      lamp.beam.touches(rect) and lamp.shines(tick).has(primary) and not is_dark(lamp, tick, loans)
    })
    or (any loan in loans { loan.brings(primary, rect, tick) })
}

pub fn Street.light_on(self, rect: Rect, tick: Int, loans: [Loan]) -> Color {
  claim every primary: Primary { result.has(primary) == @brings(primary, rect, tick, loans) }

  if rect.top > dawn.line(tick) { return color.white }
  var light = color.black
  for at, lamp in @lamps {
    invariant every primary: Primary {
      light.has(primary) == (any it in @lamps[..at] {
        it.beam.touches(rect) and it.shines(tick).has(primary) and not is_dark(it, tick, loans)
      })
    }

    if lamp.beam.touches(rect) { light = light.plus(light_of(lamp, tick, loans)) }
  }

  spec lamplight = light
  for at, loan in loans {
    invariant every primary: Primary {
      light.has(primary)
        == (lamplight.has(primary) or (any it in loans[..at] { it.brings(primary, rect, tick) }))
    }

    light = light.plus(loan.light_on(rect, tick))
  }

  light
}

// A street with nothing in it but the lamps that touch this place.
pub fn Street.lighting_of(self, rect: Rect) -> Street {
  claim every tick: Int {
    every primary: Primary {
      every loans: List<Loan> {
        result.brings(primary, rect, tick, loans) == @brings(primary, rect, tick, loans)
      }
    }
  }

  Street { surfaces: [], lamps: @lamps.filter(lamp => lamp.beam.touches(rect)), door: @door }
}
