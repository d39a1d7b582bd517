import json { Json }
import storage

data Preferences { shows_ghosts: Bool = true, plays_sound: Bool = true }
Preferences is Json

live saved = storage.slot("preferences", Preferences {})

pub live shows_ghosts = @saved.value.shows_ghosts
pub live plays_sound = @saved.value.plays_sound

pub fn toggle_ghosts() { @saved.change(it => it.shows_ghosts = not it.shows_ghosts) }

pub fn toggle_sound() { @saved.change(it => it.plays_sound = not it.plays_sound) }
