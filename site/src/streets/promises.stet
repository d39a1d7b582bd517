// What holds on every numbered street, put in terms of what the player meets there.
import ./plan { Number, street_for }
import ../rules/dawn
import ../rules/rect { Rect }
import ../rules/scene { Scene }

// The subway's floor is the last thing that daylight comes to.
const full_day = 73 * dawn.second

pub proof fn dawn_makes_everything_solid(number: Number, tick: Int, shadow: Rect) {
  spec street = street_for(number)
  spec scene = Scene { street, tick, shadow }

  // The run starts at night.
  claim every surface in street.surfaces { surface.rect.top <= dawn.line(0) }

  // Whatever daylight has come to is solid, shutters and all, unless it's waiting for her.
  claim every surface in street.surfaces {
    if surface.rect.top > dawn.line(tick) {
      scene.is_solid(surface) != surface.rect.overlaps(shadow)
    }
  }

  // In the end, that's everything.
  claim if tick >= full_day {
    every surface in street.surfaces { scene.is_solid(surface) != surface.rect.overlaps(shadow) }
  }
}
