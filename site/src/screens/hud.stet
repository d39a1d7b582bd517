// What's shown over the street during a run.
import icons { Icon }
import widgets/dialog
import ../picture/ink { Ink }
import ../play/address
import ../play/game
import ../play/keyboard
import ../play/preferences
import ../play/rivals
import ../play/timing
import ../streets/plan
import ./touch

live is_new_here = rivals.saved.value.routes.size == 0

live hint = if game.phase == :running and @is_new_here {
  game.hints.current(game.run.tick)
} else {
  none
}

pub view Hud() {
  <header class="hud" class.watching={game.phase == :watching}>
    <div class="where" class.under-hint={@hint is not none}>
      <h1>"{plan.name_of(address.number)} " <small>"No. {address.number}"</small></h1>
      if rivals.best is some(best) {
        <p class="best">
          "Your best: {timing.seconds(best.ticks())} s"
          if rivals.is_best_unsaved { <span class="unsaved">", not saved"</span> }
        </p>
      }
    </div>
    <div class="clock">
      <p role="timer">{timing.seconds(game.run.tick)}</p>
      if game.phase != :watching { <Jar/> }
      <Progress/>
      <p class="dawn">{timing.until_daybreak(game.run.tick)}</p>
    </div>
    <div class="tools">
      if game.phase == :watching {
        <button on.click={game.start(:menu)}>"Back"</button>
        <button class="primary" on.click={game.start(:ready)}>"Your turn"</button>
      } else {
        <button class="ghost icon" aria-label="Start again" on.click={game.start(:ready)}>
          <Icon name={icons.rotate_ccw}/>
        </button>
        <button class="ghost icon" aria-label="Pause" on.click={game.pause()}>
          <Icon name={icons.pause}/>
        </button>
      }
    </div>
    <Advice/>
  </header>
}

view Jar() {
  <p class="jar">
    if game.run.jar.light() is some(light) {
      shown = Ink.of(light)
      <i style.background-color="rgb({shown.red} {shown.green} {shown.blue})"></i>
      <span>"Jar: {light.name()}"</span>
    } else {
      <i></i>
      <span>"Jar: empty"</span>
    }
  </p>
}

view Advice() {
  <div class="advice" class.before-start={game.phase == :ready} role="status">
    if game.phase == :ready {
      <p>
        if not touch.is_in_use {
          <kbd>"←"</kbd>" "
          <kbd>"→"</kbd>
          " to run, and "
          <kbd>"Space"</kbd>
          " to jump, off walls too. "
          <kbd>"↓"</kbd>
          " borrows the marked lamp's light, and throws it. "
        } else {
          "The jar borrows and throws light. "
        }
        "The clock starts when you move."
      </p>
    } else if @hint is some(hint) {
      <p>
        {hint.words}
        if hint is :borrowing | :throwing {
          if touch.is_in_use { " Tap the jar's pad." } else { " Press ↓ or S." }
        }
      </p>
    }
  </div>
}

// The whole street in a line, with a dot for each runner.
view Progress() {
  <div class="progress" aria-hidden="true">
    if preferences.shows_ghosts and rivals.best is some(track) {
      <i class="best" style.left="{percent_home(track.pose_at(game.run.tick).x())}%"></i>
    }
    if (preferences.shows_ghosts or game.phase == :watching) and rivals.lamplighter is some(track) {
      <i class="lamplighter" style.left="{percent_home(track.pose_at(game.run.tick).x())}%"></i>
    }
    if game.phase != :watching {
      <i class="her" style.left="{percent_home(game.run.runner.x())}%"></i>
    }
  </div>
}

fn percent_home(x: Int) -> F64 {
  F64((x * 1000 / address.street.door.left).clamp(0, 1000)) / 10.0
}

pub view Paused() {
  <dialog.Dialog
    class="paused"
    aria-label="Paused"
    on.close={game.resume()}
    on.keydown={keyboard.key_down(event)}
    on.pointerdown={touch.rest_on_pads(event)}
    on.pointermove={touch.rest_on_pads(event)}
    on.contextmenu={event.prevent_default()}
  >
    <h2>"Paused"</h2>
    <button class="primary" autofocus on.click={game.resume()}>"Go on"</button>
    <button on.click={game.start(:ready)}>"Start over"</button>
    <button on.click={game.start(:menu)}>"Choose a street"</button>
    <label>
      <input
        type="checkbox"
        role="switch"
        checked={preferences.shows_ghosts}
        on.change={preferences.toggle_ghosts()}
      />
      "Ghosts"
    </label>
    <label>
      <input
        type="checkbox"
        role="switch"
        checked={preferences.plays_sound}
        on.change={preferences.toggle_sound()}
      />
      "Sound"
    </label>
    if preferences.are_unsaved {
      <small class="unsaved" role="alert">"These couldn't be saved."</small>
    }
  </dialog.Dialog>
}
