// Controls for two thumbs. They appear at the first touch, and go when a key is used.
import icons { Icon }
import page
import ../play/game

pub var is_in_use = false

pub fn notice_pointer(event: PointerEvent) {
  if event.touch { @is_in_use = true }
}

// The pause's dialog takes every touch, so the pads are kept unseen behind it, and found by place.
pub fn rest_on_pads(event: PointerEvent) {
  if not event.touch { return }
  @is_in_use = true
  if is_over(".steer", event) { steer(event) }
  if is_over(".jump", event) { game.press(finger(event), :jump) }
  if is_over(".jar-pad", event) { game.press(finger(event), :jar) }
}

fn is_over(pad: Str, event: PointerEvent) -> Bool {
  box = page.rect(pad) else return false
  0.0 <= event.client_x - box.x < box.width and 0.0 <= event.client_y - box.y < box.height
}

pub fn notice_key(event: KeyEvent) {
  if not event.in_text_field { @is_in_use = false }
}

// The whole page listens for this, since the pads may go while a thumb is still on one.
pub fn lift(event: PointerEvent) { game.release(finger(event)) }

fn finger(event: PointerEvent) -> Text { "pointer {event.id}" }

// Left and right are one pad, so that a thumb can slide from one to the other.
fn steer(event: PointerEvent) {
  pad = page.rect(".steer") else return
  game.press(finger(event), if event.client_x < pad.x + pad.width / 2.0 { :left } else { :right })
}

pub view Pads() {
  <div
    class="pads"
    class.unseen={game.phase == :paused}
    aria-hidden="true"
    on.contextmenu={event.prevent_default()}
  >
    <div
      class="steer"
      on.pointerdown={steer(event)}
      on.pointermove={if game.controls.is_down(finger(event)) { steer(event) }}
    >
      <span class.held={game.controls.is_held(:left)}><Icon name={icons.arrow_left}/></span>
      <span class.held={game.controls.is_held(:right)}><Icon name={icons.arrow_right}/></span>
    </div>
    <div class="right-thumb">
      <div class="jar-pad" on.pointerdown={game.press(finger(event), :jar)} on.pointermove={}>
        <span class.held={game.controls.is_held(:jar)}><Icon name={icons.milk}/></span>
      </div>
      <div class="jump" on.pointerdown={game.press(finger(event), :jump)} on.pointermove={}>
        <span class.held={game.controls.is_held(:jump)}><Icon name={icons.arrow_up}/></span>
      </div>
    </div>
  </div>
}
