// The player's preferences, which the browser remembers.
import json { Json }
import storage
import ./story/film { Pause }

data Settings { pause: Pause = :awful, has_sound: Bool = true }
Settings is Json

live saved = storage.slot("everybody-waves-once.settings", Settings {})

pub live pause = @saved.value.pause
pub live has_sound = @saved.value.has_sound

pub fn set_pause(chosen: Pause) { @saved.change(it => it.pause = chosen) }
pub fn set_sound(is_on: Bool) { @saved.change(it => it.has_sound = is_on) }
