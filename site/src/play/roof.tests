// Goes up to the roof, and measures the samples that come out of the engine.
import ../acoustics/hearing
import ../acoustics/transmission { Fabric }
import ../audio/engine { Engine, Mix }
import ../house/architect
import ../house/building { Building }
import ../music/arranger
import ../music/player { Player }
import ./mixer
import ./walker { Walker }

const rate = 16_000

// The page gives the engine a new mix about this often.
const samples_per_mix = 500

fn heard_by(
  house: Building,
  listener: Walker,
  open_doors: Set<Size> = Set(),
  followed: Player? = none,
) -> Mix {
  arrivals = hearing.listen(house, Fabric.of(house.layout), open_doors, listener.cell)
  mixer.indoors(house, arrivals, listener, followed: followed)
}

// Plays on for some quarters of a second, and gives the level of each in decibels.
fn levels(edit engine: Engine, quarters: Size, mix_at: fn(F64) -> Mix) -> List<F64> {
  var output = List.filled(2 * samples_per_mix, F32(0.0)), energies = List.filled(quarters, 0.0)
  for played in 0..quarters * rate / 4 by samples_per_mix {
    engine.set_mix(mix_at(F64(played) / F64(rate)))
    engine.fill(edit output)
    energies[played * 4 / rate] += output.sum(sample => F64(sample).powi(2))
  }

  energies.map(energy => 10.0 * energy.log10())
}

// The same four seconds of the tune, for someone who stays indoors, who goes up, and who is there.
data Trip { staying: List<F64>, going_up: List<F64>, on_the_roof: List<F64> }

fn Trip.new(house: Building, indoors: Mix, quarters_before: Size) -> Trip {
  var stays = Engine(arranger.arrange(house.number), rate)
  _ = levels(edit stays, quarters_before, _ => indoors)
  var goes = copy stays, is_there = copy stays
  Trip {
    staying: levels(edit stays, 16, _ => indoors),
    going_up: levels(edit goes, 16, _ => mixer.on_the_roof()),
    on_the_roof: levels(edit is_there, 16, _ => mixer.on_the_roof()),
  }
}

test "from house 3's hall, the roof begins within 3 dB of it, and ends over 15 dB louder" {
  house = architect.design(3)
  trip = Trip(house, heard_by(house, Walker(house)), 8)
  expect trip.going_up[0].is_near(trip.staying[0], 3.0)
  expect trip.going_up[15].is_near(trip.on_the_roof[15], 0.1)
  expect trip.going_up[15] > trip.staying[15] + 15.0
}
