import json { Json }
import storage

data Preferences { shows_ghosts: Bool = true, plays_sound: Bool = true }
Preferences is Json

// Stet's notice of a failed save would lie over the pads, so the pause says it instead.
live saved = storage.slot("preferences", Preferences {}, shows_notice: false)

pub live shows_ghosts = @saved.value.shows_ghosts
pub live plays_sound = @saved.value.plays_sound
pub live are_unsaved = @saved.has_failed

pub fn toggle_ghosts() { @saved.change(it => it.shows_ghosts = not it.shows_ghosts) }

pub fn toggle_sound() { @saved.change(it => it.plays_sound = not it.plays_sound) }
