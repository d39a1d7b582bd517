import ./play/game
import ./play/keyboard
import ./screens/hud { Hud, Paused }
import ./screens/menu { Menu }
import ./screens/result { Result }
import ./screens/stage { Stage }
import ./screens/taps
import ./screens/touch

view Page() {
  <main
    id="stage"
    class="dark"
    tabindex="-1"
    on.mount={taps.listen()}
    on.pointerdown={touch.notice_pointer(event)}
    on.pointerup={touch.lift(event)}
    on.pointercancel={touch.lift(event)}
    on.keydown={
      touch.notice_key(event)
      keyboard.key_down(event)
    }
    on.keyup={game.release(event.code)}
  >
    <Stage/>
    if game.phase == :menu { <Menu/> } else { <Hud/> }
    if (touch.is_in_use and game.is_playing) or game.phase == :paused { <touch.Pads/> }
    if game.phase == :paused { <Paused/> }
    if game.has_settled and game.outcome is some(outcome) { <Result outcome={outcome}/> }
  </main>
}
