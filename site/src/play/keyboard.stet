// What each key does. A dialog keeps its keys to itself, so the pause and the result pass them on.
import unicode
import widgets/shortcuts { Command }
import ./controls
import ./game
import ./preferences

pub type Shortcut = restart | pause | ghosts | sound

pub const commands: List<Command<Shortcut>> = [
  Command { id: :restart, label: "Start the run again", keys: "r" },
  Command { id: :pause, label: "Pause, or go on", keys: "p" },
  Command { id: :ghosts, label: "Show or hide the ghosts", keys: "g" },
  Command { id: :sound, label: "Turn the sound on or off", keys: "m" },
]

var listener = shortcuts.Listener()

pub fn key_down(event: KeyEvent) {
  if event.in_text_field or event.ctrl or event.meta or event.alt { return }
  button = controls.button_for(event.code)
  if button is some(it) { game.press(event.code, it, is_repeat: event.repeat) }
  if game.is_playing and button is not none {
    event.prevent_default()
  } else if event.repeat and event.key != "Tab" {
    // A key that's still down from the run mustn't press the button that has just appeared.
    event.prevent_default()
  } else if event.key == "Escape" {
    event.prevent_default()
    game.back_out()
  } else if @listener.press(in_latin(event), commands) is some(shortcut) {
    obey(shortcut)
  }
}

// A key that types another alphabet's letter stands for the one in its place on a US keyboard.
fn in_latin(event: KeyEvent) -> KeyEvent {
  for typed in event.key.chars {
    if is_non_latin_letter(typed) and event.code.strip_prefix("Key") is some(letter) {
      return KeyEvent { ..event, key: letter.lower_ascii() }
    }
  }

  event
}

// Unicode files the vowels of Hindi and Thai as marks, though they have keys like any letter.
fn is_non_latin_letter(typed: Char) -> Bool {
  is_vowel_sign = unicode.category(typed) is :spacing_mark | :nonspacing_mark
  (unicode.is_letter(typed) or is_vowel_sign)
    and unicode.script(typed) is not :latin | :common | :inherited
}

fn obey(shortcut: Shortcut) {
  match shortcut {
    :restart => game.start(:ready)
    :pause => if game.phase == :paused { game.resume() } else { game.pause() }
    :ghosts => preferences.toggle_ghosts()
    :sound => preferences.toggle_sound()
  }
}
