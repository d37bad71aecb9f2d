// Says in words how each band of one player is arriving.
import icons { Icon }
import ../music/player { Player }
import ../play/mixer
import ./night

table direction_words(degrees: Int) -> Str {
  -22..=22   => "ahead"
  23..=67    => "ahead and right"
  68..=135   => "right"
  -67..=-23  => "ahead and left"
  -135..=-68 => "left"
  else       => "behind"
}

fn decibels(loss: Int) -> Text {
  if loss == 0 { "0 dB" } else { "−{(F64(loss) / 10.0).to_fixed(1)} dB" }
}

pub view Readout(player: Player) {
  <ul
    class="readout"
    style.color={player.color}
    aria-label="{player.instrument}, as it reaches you"
  >
    for arrival in night.arrivals_of(player) key arrival.band {
      degrees = mixer.bearing(night.house, arrival, night.listener).to_degrees().to_int_clamped()
      <li>
        <span
          class="arrow"
          role="img"
          aria-label={direction_words(degrees)}
          style.rotate="{degrees}deg"
        >
          <Icon name={icons.arrow_up}/>
        </span>
        <span class="way"><b>{arrival.band.label}</b>" {arrival.way.words}"</span>
        <span class="level">{decibels(arrival.loss)}</span>
      </li>
    }
  </ul>
}
