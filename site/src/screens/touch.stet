// Controls for two thumbs. They appear at the first touch, and go when a key is used.
import icons { Icon }
import ../play/game

pub var is_in_use = false

pub fn notice_pointer(event: PointerEvent) {
  if event.touch { @is_in_use = true }
}

pub fn notice_key(event: KeyEvent) {
  if not event.in_text_field { @is_in_use = false }
}

// The whole page listens for this, since the pads may go while a thumb is still on one.
pub fn lift(event: PointerEvent) { game.release(finger(event)) }

fn finger(event: PointerEvent) -> Text { "pointer {event.id}" }

// Left and right are one pad, so that a thumb can slide from one to the other.
fn steer(event: PointerEvent) {
  game.press(finger(event), if event.x < event.width / 2.0 { :left } else { :right })
}

pub view Pads() {
  <div class="pads" aria-hidden="true" on.contextmenu={event.prevent_default()}>
    <div
      class="steer"
      on.pointerdown={steer(event)}
      on.pointermove={if game.controls.is_down(finger(event)) { steer(event) }}
    >
      <span class.held={game.controls.is_held(:left)}><Icon name={icons.arrow_left}/></span>
      <span class.held={game.controls.is_held(:right)}><Icon name={icons.arrow_right}/></span>
    </div>
    <div class="right-thumb">
      <div class="jar-pad" on.pointerdown={game.press(finger(event), :jar)} on.pointermove={}>
        <span class.held={game.controls.is_held(:jar)}><Icon name={icons.milk}/></span>
      </div>
      <div class="jump" on.pointerdown={game.press(finger(event), :jump)} on.pointermove={}>
        <span class.held={game.controls.is_held(:jump)}><Icon name={icons.arrow_up}/></span>
      </div>
    </div>
  </div>
}
