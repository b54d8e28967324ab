// The grown-up's own choices, which outlast any one baby.
import json { Json }
import storage
import ./rhythm { Pace }

data Settings { pace: Pace = :wriggly, has_sound: Bool = true }
Settings is Json

live saved = storage.slot("settings", Settings {})

pub live pace = @saved.value.pace
pub live has_sound = @saved.value.has_sound

pub fn choose_pace(chosen: Pace) { @saved.change(it => it.pace = chosen) }
pub fn toggle_sound() { @saved.change(it => it.has_sound = not it.has_sound) }
