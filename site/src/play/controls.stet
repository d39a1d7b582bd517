// Turns presses and releases into the keys for each tick.
import ../rules/runner { Keys, Steer }

pub type Button = left | right | jump

// Keys go by where they are on the keyboard, so the letters work in any layout.
pub fn button_for(code: Str) -> Button? {
  match code {
    "ArrowLeft" | "KeyA" => :left
    "ArrowRight" | "KeyD" => :right
    "ArrowUp" | "KeyW" | "Space" => :jump
    else => none
  }
}

// The source names a key or a finger, since two of them may hold the same button.
data Hold { source: Text, button: Button }

pub type Controls { holds: List<Hold> = [], is_jump_owed: Bool = false, was_jumping: Bool = false }

pub fn Controls.new() -> Controls { Controls {} }

// A new jump begins by letting go, which would cut a leap short. So while she's leaping, another
// key for jump only joins the one that's held.
pub fn Controls.press(edit self, source: Str, button: Button, is_leaping: Bool = false) {
  hold = Hold { source, button }
  if @holds.has(hold) { return }
  @release(source)
  if button == :jump and not (is_leaping and @is_held(:jump)) { @is_jump_owed = true }
  @holds.push(hold)
}

pub fn Controls.release(edit self, source: Str) { @holds.retain(hold => hold.source != source) }

pub fn Controls.is_down(self, source: Str) -> Bool { @holds.any(hold => hold.source == source) }

pub fn Controls.is_held(self, button: Button) -> Bool { @holds.any(hold => hold.button == button) }

// A press of jump always shows as a tick without it and then a tick with it, even if the key went
// up or down again between two ticks.
pub fn Controls.next_keys(edit self) -> Keys {
  is_jumping = if @is_jump_owed { not @was_jumping } else { @is_held(:jump) }
  if is_jumping { @is_jump_owed = false }
  @was_jumping = is_jumping
  Keys { steer: @steer(), is_jumping }
}

// If both ways are held, the later one wins.
fn Controls.steer(self) -> Steer {
  latest = @holds.last_where(hold => hold.button != :jump) else return :straight
  if latest.button == :left { :left } else { :right }
}
