// One attempt at a street, from its start to the door.
import ./collision { is_clear }
import ./jar { Jar, is_one_press }
import ./lamp { Lamp }
import ./rect { meter }
import ./runner { Keys, Runner }
import ./scene { Scene }
import ./street { Street }

// She has fallen out of the street once her head is below this.
const depths = -6 * meter

// A fall used to empty the jar. That rule is only for playing back a saved best.
pub type FallRule = keeps_light | spills_light

pub data Run {
  runner: Runner = Runner(0, 0),
  jar: Jar = Jar(),
  tick: Int = 0,
  // The furthest corner that she has passed, which is where a fall puts her.
  corner: Int = 0,
  falls: Int = 0,
  is_home: Bool = false,
  rule: FallRule = :keeps_light,
}

// What the player sees now, and what the next step collides with.
pub fn Run.scene(self, street: Street) -> Scene {
  claim result.street == street and result.tick == @tick and result.shadow == @runner.body
  claim result.loans == @jar.loans

  Scene { street, tick: @tick, shadow: @runner.body, loans: @jar.loans }
}

// The lamp that she would borrow from, if the next step used the jar.
pub fn Run.marked_lamp(self, street: Street) -> Lamp? {
  claim result == if @is_home { none } else { @jar.marked_lamp(street, @runner, @tick) }

  if @is_home { none } else { @jar.marked_lamp(street, @runner, @tick) }
}

// The runner after a tick's move, before any fall is counted.
fn Run.moved_runner(self, street: Street, keys: Keys) -> Runner {
  claim runner.is_fair_move(@scene(street), @runner, keys, result)
  claim runner.jumps_only_for_a_press(@runner, keys, result)

  var moved = @runner
  moved.step(@scene(street), keys)
  moved
}

pub fn Run.step(edit self, street: Street, keys: Keys) {
  // The clock stops at the door and nowhere else.
  claim if old @is_home { self == old self } else { @tick == old @tick + 1 }
  claim if not old @is_home { @is_home == @runner.body.overlaps(street.door) }

  // Every tick is a fair move, even one that ends in a fall. It's a fall exactly when that move
  // leaves her head below the depths, and she is then stood at her corner.
  spec moved = (old self).moved_runner(street, keys)
  claim if not old @is_home {
    if moved.body.top < depths {
      @falls == old @falls + 1 and @runner == Runner(@corner, 0)
    } else {
      @falls == old @falls and @runner == moved
    }
  }

  claim if @falls != old @falls {
    @runner.body.left + @runner.body.right == 2 * @corner and @runner.body.bottom == 0
  }

  // Her corner is the furthest that she has got to, so a fall never takes her further than that.
  claim @corner == old @corner
    or (street.corners.has(@corner) and old @corner < @corner <= moved.x())
  claim if not old @is_home {
    every corner in street.corners { corner <= @corner or moved.x() < corner }
  }

  // She is never put back from any higher than one tick's drop above the depths.
  claim if @falls != old @falls { old @runner.body.top < depths + runner.fastest_fall }

  // Unless a fall puts her back at a corner, she never ends up in anything that looked solid.
  claim if @falls == old @falls {
    is_clear((old self).scene(street), @runner.body, @runner.body)
  }

  // Only a press changes the jar, and it does the same whether or not she falls in that tick. Under
  // the old rule a fall then empties the jar, but ends no loan.
  spec pressed = (old @jar).after_press(street, old @runner, old @tick)
  claim if not old @is_home {
    used = if keys.uses_jar { pressed } else { old @jar }
    is_spilled = @rule == :spills_light and @falls != old @falls
    @jar.loans == used.loans and @jar.is_full == (used.is_full and not is_spilled)
  }

  claim @rule == old @rule

  claim @jar.loans == old @jar.loans
    or (keys.uses_jar and is_one_press(old @jar.loans, @jar.loans, street, old @tick))

  if @is_home { return }
  next = @moved_runner(street, keys)
  if keys.uses_jar { @jar.press(street, @runner, @tick) }
  @runner = next
  @tick += 1
  for corner in street.corners {
    if @corner < corner <= @runner.x() { @corner = corner }
  }

  if @runner.body.top < depths {
    @runner = Runner(@corner, 0)
    if @rule == :spills_light { @jar.spill() }
    @falls += 1
  }

  @is_home = @runner.body.overlaps(street.door)
}

// This is for claims, which can't call a function that edits.
pub fn Run.after_step(take self, street: Street, keys: Keys) -> Run {
  @step(street, keys)
  self
}
