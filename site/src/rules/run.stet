// One attempt at a street, from its start to the door.
import ./collision { is_clear }
import ./rect { meter }
import ./runner { Keys, Runner }
import ./scene { Scene }
import ./street { Street }

// She has fallen out of the street once her head is below this.
const depths = -6 * meter

pub data Run {
  runner: Runner = Runner(0, 0),
  tick: Int = 0,
  // The furthest corner that she has passed, which is where a fall puts her.
  corner: Int = 0,
  falls: Int = 0,
  is_home: Bool = false,
}

// What the player sees now, and what the next step collides with.
pub fn Run.scene(self, street: Street) -> Scene {
  Scene { street, tick: @tick, shadow: @runner.body }
}

pub fn Run.step(edit self, street: Street, keys: Keys) {
  // The clock stops at the door and nowhere else.
  claim if old @is_home { self == old self } else { @tick == old @tick + 1 }
  claim if not old @is_home { @is_home == @runner.body.overlaps(street.door) }

  // Unless a fall puts her back at a corner, she never ends up in anything that looked solid.
  claim if @falls == old @falls {
    is_clear((old self).scene(street), @runner.body, @runner.body)
  }

  if @is_home { return }
  scene = Scene { street, tick: @tick, shadow: @runner.body }
  @runner.step(scene, keys)
  @tick += 1
  for corner in street.corners {
    if @corner < corner <= @runner.x() { @corner = corner }
  }

  if @runner.body.top < depths {
    @runner = Runner(@corner, 0)
    @falls += 1
  }

  @is_home = @runner.body.overlaps(street.door)
}
