// The grown-up's own choices, which outlast any one baby.
import json { Json }
import storage
import ./rhythm { Pace }

data Settings { pace: Pace = :wriggly }
Settings is Json

live saved = storage.slot("settings", Settings {})

pub live pace = @saved.value.pace

pub fn choose_pace(chosen: Pace) { @saved.change(it => it.pace = chosen) }
