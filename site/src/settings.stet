// The rider's choices, which are kept in the browser.
import json { Json }
import storage
import ./rules/ride { Pace }

data Settings { pace: Pace = :steady, has_shadows: Bool = true }
Settings is Json

live saved = storage.slot("settings", Settings {})

pub live pace = @saved.value.pace
pub live has_shadows = @saved.value.has_shadows

pub fn choose_pace(chosen: Pace) { @saved.change(it => it.pace = chosen) }

pub fn show_shadows(is_on: Bool) { @saved.change(it => it.has_shadows = is_on) }
