// What happened in one tick, for the sounds and the hints to react to.
import ../rules/color { Color, black }
import ../rules/dawn
import ../rules/loan { light_of }
import ../rules/rect { meter }
import ../rules/run { Run }
import ../rules/runner
import ../rules/street { Street }

pub type Cue =
  | jumped
  | kicked_off
  | landed
  | met_wall
  | fell
  | borrowed(Color)
  | threw
  | lamp_out(Color)
  | held_back
  | daybreak
  | got_home

// A lamp that goes out further away than this isn't noticed.
const earshot = 20 * meter

pub fn between(street: Street, before: Run, after: Run) -> List<Cue> {
  var found = List<Cue>()
  if use_of_jar(before, after) is some(it) { found.push(it) }
  if after.is_home { return found + [Cue.got_home] }
  if after.falls > before.falls { return found + [Cue.fell] }
  if movement(before, after) is some(it) { found.push(it) }
  for lamp in street.lamps {
    if lamp.out_at == after.tick and (lamp.beam.x - after.runner.x()).abs() < earshot {
      last_light = light_of(lamp, before.tick, before.jar.loans)
      if last_light != black { found.push(:lamp_out(last_light)) }
    }
  }

  scene = after.scene(street)
  if street.surfaces.any(surface => scene.is_waiting(surface)) { found.push(:held_back) }
  if after.tick == dawn.daybreak { found.push(:daybreak) }
  found
}

fn use_of_jar(before: Run, after: Run) -> Cue? {
  latest = try after.jar.loans.last()
  if latest.taken_at == before.tick { return :borrowed(latest.color()) }
  if latest.throw?.at == before.tick { :threw } else { none }
}

fn movement(before: Run, after: Run) -> Cue? {
  (was, now) = (before.runner, after.runner)
  if now.speed_y > 0 and now.speed_y > was.speed_y {
    return if now.speed_y == runner.wall_jump_speed { :kicked_off } else { :jumped }
  }

  if now.footing == was.footing { return none }
  match now.footing {
    :ground => :landed
    :wall_on_left | :wall_on_right => :met_wall
    :air => none
  }
}
