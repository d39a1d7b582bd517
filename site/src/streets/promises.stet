// What holds on every numbered street, and what that means for the player.
import ./builder { awaits_dawn, go_out_one_by_one, is_safe_corner }
import ../rules/dawn
import ../rules/loan { Loan }
import ../rules/rect { Rect }
import ../rules/run { Run }
import ../rules/runner { Keys }
import ../rules/scene { Scene }
import ../rules/street { Street }

// `plan.street_for` claims this of every street that it gives.
pub spec fn is_well_built(street: Street) -> Bool {
  go_out_one_by_one(street.lamps)
    and (every surface in street.surfaces { awaits_dawn(surface) })
    and (every x in street.corners { is_safe_corner(street.surfaces, street.lamps, x) })
    and street.corners.has(Run {}.corner)
}

// The subway's floor is the last thing that daylight comes to.
const full_day = 73 * dawn.second

pub proof fn dawn_makes_everything_solid(street: Street, tick: Size, shadow: Rect, loans: [Loan]) {
  require is_well_built(street)

  spec scene = Scene { street, tick, shadow, loans }

  // The run starts at night.
  claim every surface in street.surfaces { surface.rect.top <= dawn.line(0) }

  // Whatever daylight has come to is solid, shutters and all, unless it's waiting for her.
  claim every surface in street.surfaces {
    if surface.rect.top > dawn.line(tick) {
      scene.is_solid(surface) != surface.rect.overlaps(shadow)
    }
  }

  // In the end, that's everything.
  claim if tick >= full_day {
    every surface in street.surfaces { scene.is_solid(surface) != surface.rect.overlaps(shadow) }
  }
}

// Whatever she has borrowed or thrown, and at any hour, each corner has paving that's lit.
pub proof fn corners_always_hold(street: Street, tick: Int, shadow: Rect, loans: [Loan]) {
  require is_well_built(street)

  spec scene = Scene { street, tick, shadow, loans }
  claim every x in street.corners {
    any floor in street.surfaces {
      floor.rect.top == 0
        and floor.rect.left == x - 1500
        and floor.rect.right == x + 1500
        and (if scene.is_solid(floor) returns holds { holds or floor.rect.overlaps(shadow) })
    }
  }
}

pub proof fn a_fall_only_costs_time(street: Street, before: Run, keys: Keys) {
  require is_well_built(street) and street.corners.has(before.corner)

  spec after = before.after_step(street, keys)
  spec body = after.runner.body

  // A run starts with a real corner, so it has one at every step.
  claim street.corners.has(after.corner)

  // She is only put back once there's no floor left that could catch her.
  claim if after.falls != before.falls {
    every surface in street.surfaces { before.runner.body.top < surface.rect.top }
  }

  // At any hour, she is then inside nothing, lit or not, and stands on something solid.
  claim if after.falls != before.falls {
    every surface in street.surfaces { not surface.rect.overlaps(body) }
  }

  claim if after.falls != before.falls {
    any floor in street.surfaces {
      body.meets(floor.rect, :down)
        and (if after.scene(street).is_solid(floor) returns holds { holds })
    }
  }
}
