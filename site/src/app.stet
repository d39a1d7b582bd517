import ./play/controls
import ./play/game
import ./play/timing
import ./screens/stage { Stage }

fn key_down(event: KeyEvent) {
  if event.ctrl or event.meta or event.alt or not game.is_playing { return }
  button = controls.button_for(event.code) else return
  event.prevent_default()
  game.press(event.code, button)
}

view Page() {
  <main
    id="stage"
    class="dark"
    tabindex="-1"
    on.keydown={key_down(event)}
    on.keyup={game.release(event.code)}
  >
    <Stage/>
    <p role="timer">{timing.seconds(game.run.tick)}</p>
    if game.phase is :menu | :home {
      <button autofocus on.click={game.start(:ready)}>"Run"</button>
    }
  </main>
}
