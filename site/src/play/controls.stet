// Turns presses and releases into the keys for each tick.
import ../rules/run { Run }
import ../rules/runner { Keys, Runner, Steer }
import ../rules/street { Street }

pub type Button = left | right | jump | jar

// Keys go by where they are on the keyboard, so the letters work in any layout.
pub fn button_for(code: Str) -> Button? {
  match code {
    "ArrowLeft" | "KeyA" => :left
    "ArrowRight" | "KeyD" => :right
    "ArrowUp" | "KeyW" | "Space" => :jump
    "ArrowDown" | "KeyS" => :jar
    else => none
  }
}

// The source names a key or a finger, since two of them may hold the same button.
data Hold { source: Text, button: Button }

pub type Controls {
  holds: List<Hold> = [],
  is_jump_owed: Bool = false,
  was_jumping: Bool = false,
  // Presses of the jar that no tick has had yet. Two may come between one frame and the next.
  jar_presses: Size = 0,
}

pub fn Controls.new() -> Controls { Controls {} }

// A new jump begins by letting go, which would cut a leap short. So while she's leaping, another
// key for jump only joins the one that's held.
pub fn Controls.press(edit self, source: Str, button: Button, is_leaping: Bool = false) {
  // A press of the jar counts once, however long it's held.
  claim @jar_presses
    == old @jar_presses + if button == :jar and not (old self).has(source, button) { 1 } else { 0 }

  claim if button != :jump { @is_jump_owed == old @is_jump_owed }
  claim @was_jumping == old @was_jumping

  if @has(source, button) { return }
  if button == :jar { @jar_presses += 1 }
  if button == :jump and not (is_leaping and @is_held(:jump)) { @is_jump_owed = true }
  @hold(source, button)
}

// Counts a key that's down without its being a press, so it can carry on a leap but not start one.
pub fn Controls.hold(edit self, source: Str, button: Button) {
  claim @has(source, button)
  claim @is_jump_owed == old @is_jump_owed and @was_jumping == old @was_jumping
  claim @jar_presses == old @jar_presses

  if @has(source, button) { return }
  @release(source)
  @holds.push(Hold { source, button })
}

// Takes up from where these controls were left, with the keys that are down now.
pub fn Controls.with_keys_of(self, now: Controls) -> Controls {
  // With the same keys down, nothing has changed.
  claim if every hold: Hold { @holds.has(hold) == now.holds.has(hold) } { result == self }

  // Every key that's down counts, and no other.
  claim every hold: Hold { result.holds.has(hold) == now.holds.has(hold) }

  // Nothing that happened meanwhile starts a jump, or uses the jar.
  claim result.was_jumping == @was_jumping and (@is_jump_owed or not result.is_jump_owed)
  claim result.jar_presses == @jar_presses

  if @holds.all(it => now.holds.has(it)) and now.holds.all(it => @holds.has(it)) { return self }
  is_jump_let_go = @is_held(:jump) and not now.is_held(:jump)
  Controls { ..self, holds: now.holds, is_jump_owed: @is_jump_owed and not is_jump_let_go }
}

pub fn Controls.release(edit self, source: Str) {
  claim @is_jump_owed == old @is_jump_owed and @was_jumping == old @was_jumping

  @holds.retain(hold => hold.source != source)
}

pub fn Controls.has(self, source: Str, button: Button) -> Bool {
  @holds.has(Hold { source, button })
}

pub fn Controls.is_down(self, source: Str) -> Bool { @holds.any(hold => hold.source == source) }

pub fn Controls.is_held(self, button: Button) -> Bool { @holds.any(hold => hold.button == button) }

// Whether no press of jump is on its way to her, nor anything that she would take for one.
spec fn Controls.has_no_press_for(self, runner: Runner) -> Bool {
  not @is_jump_owed and not runner.remembers_press() and (runner.was_jumping or not @was_jumping)
}

// Plays one tick of the run, and returns the keys that it was given.
pub fn Controls.drive(edit self, edit run: Run, street: Street) -> Keys {
  claim run == (old run).after_step(street, result)

  // She only jumps for a press. Until the next one, nothing sends her upward, whatever is held.
  claim if (old self).has_no_press_for(old run.runner) {
    @has_no_press_for(run.runner) and run.runner.speed_y <= max(old run.runner.speed_y, 0)
  }

  // No press from before a fall counts after it. Every key that's down is still down.
  claim if run.falls != old run.falls { @has_no_press_for(run.runner) }
  claim @holds == old @holds

  (keys, falls) = (@next_keys(), run.falls)
  run.step(street, keys)

  // At her corner she would take a held key for a press. Saved bests rely on that rule, so the key
  // is kept from her here instead.
  if run.falls != falls {
    @was_jumping = false
    @is_jump_owed = false
  }

  keys
}

// A press of jump always shows as a tick without it and then a tick with it, even if the key went
// up or down again between two ticks.
pub fn Controls.next_keys(edit self) -> Keys {
  // Only a press starts a jump, and it then lasts for as long as any key holds it.
  claim if not old @is_jump_owed {
    result.is_jumping == (old @was_jumping and @is_held(:jump)) and not @is_jump_owed
  }

  claim @was_jumping == result.is_jumping and @holds == old @holds

  // Each press of the jar gets one tick.
  claim result.uses_jar == (old @jar_presses > 0) and @jar_presses == max(old @jar_presses - 1, 0)

  is_jumping = if @is_jump_owed { not @was_jumping } else { @was_jumping and @is_held(:jump) }
  if is_jumping { @is_jump_owed = false }
  @was_jumping = is_jumping
  uses_jar = @jar_presses > 0
  if uses_jar { @jar_presses -= 1 }
  Keys { steer: @steer(), is_jumping, uses_jar }
}

// If both ways are held, the later one wins.
fn Controls.steer(self) -> Steer {
  latest = @holds.last_where(hold => hold.button is :left | :right) else return :straight
  if latest.button == :left { :left } else { :right }
}
