import ./play/game
import ./play/keyboard
import ./screens/hud { Hud, Paused }
import ./screens/menu { Menu }
import ./screens/result { Result }
import ./screens/stage { Stage }

view Page() {
  <main
    id="stage"
    class="dark"
    tabindex="-1"
    on.keydown={keyboard.key_down(event)}
    on.keyup={game.release(event.code)}
  >
    <Stage/>
    if game.phase == :menu { <Menu/> } else { <Hud/> }
    if game.phase == :paused { <Paused/> }
    if game.has_settled and game.outcome is some(outcome) { <Result outcome={outcome}/> }
  </main>
}
