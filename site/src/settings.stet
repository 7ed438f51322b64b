// The rider's choices, which are kept in the browser.
import json { Json }
import storage
import ./rules/replay_speed { ReplaySpeed }
import ./rules/ride { Pace }

data Settings {
  pace: Pace = :steady,
  has_shadows: Bool = true,
  replay_speed: ReplaySpeed = :normal,
}

Settings is Json

live saved = storage.slot("settings", Settings {})

pub live pace = @saved.value.pace

// The switch. A picture may still leave its shadows out, if they would flicker.
pub live wants_shadows = @saved.value.has_shadows

// This is a function so that a claim can say who calls it.
pub fn replay_speed() -> ReplaySpeed { @saved.value.replay_speed }

pub fn choose_pace(chosen: Pace) { @saved.change(it => it.pace = chosen) }

pub fn show_shadows(is_on: Bool) { @saved.change(it => it.has_shadows = is_on) }

pub fn choose_replay_speed(chosen: ReplaySpeed) { @saved.change(it => it.replay_speed = chosen) }
