// The performance: what's being played, and how far it has got.
import ../music/arranger
import ./night

var seconds = 0.0

live music = arranger.arrange(night.house.number)
pub live beats = @seconds * F64(@music.tempo) / 60.0

pub fn advance(by: F64) { @seconds += by }
