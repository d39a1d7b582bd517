// What each key does. A dialog keeps its keys to itself, so the pause and the result pass them on.
import widgets/shortcuts { Command }
import ./controls
import ./game
import ./preferences

pub type Shortcut = restart | pause | ghosts | sound

pub const commands: List<Command<Shortcut>> = [
  Command { id: :restart, label: "Start the run again", keys: "r" },
  Command { id: :pause, label: "Pause, or go on", keys: "p" },
  Command { id: :ghosts, label: "Show or hide the ghosts", keys: "g" },
  Command { id: :sound, label: "Turn the sound on or off", keys: "m" },
]

var listener = shortcuts.Listener()

pub fn key_down(event: KeyEvent) {
  if event.in_text_field or event.ctrl or event.meta or event.alt { return }
  button = controls.button_for(event.code)
  if button is some(it) { game.press(event.code, it, is_repeat: event.repeat) }
  if game.is_playing and button is not none {
    event.prevent_default()
  } else if event.repeat and event.key != "Tab" {
    // A key that's still down from the run mustn't press the button that has just appeared.
    event.prevent_default()
  } else if event.key == "Escape" {
    event.prevent_default()
    game.back_out()
  } else if shortcut_for(edit @listener, event) is some(shortcut) {
    obey(shortcut)
  }
}

fn shortcut_for(edit ear: shortcuts.Listener, event: KeyEvent) -> Shortcut? {
  ear.press(event, commands)
}

fn obey(shortcut: Shortcut) {
  match shortcut {
    :restart => game.start(:ready)
    :pause => if game.phase == :paused { game.resume() } else { game.pause() }
    :ghosts => preferences.toggle_ghosts()
    :sound => preferences.toggle_sound()
  }
}
