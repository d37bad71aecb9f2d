// What the listener has chosen, which the browser remembers for all houses alike.
import json { Json }
import storage

pub type Percent = Int where 0 <= it <= 100

data Settings { volume: Percent = 85, is_ears_only: Bool = false }
Settings is Json

live stored = storage.slot("settings", Settings {}, shows_notice: false)

pub live volume = @stored.value.volume
pub live is_ears_only = @stored.value.is_ears_only

pub fn set_volume(percent: Percent) { @stored.change(it => it.volume = percent) }
pub fn set_ears_only(is_on: Bool) { @stored.change(it => it.is_ears_only = is_on) }
