// Goes up to the roof, and measures the samples that come out of the engine.
import ../acoustics/survey
import ../acoustics/transmission { Band }
import ../audio/ears { Placement }
import ../audio/engine { Engine, Mix, Source }
import ../audio/recording { Recording, decibels, record }
import ../house/architect
import ../house/building { Building, HouseNumber }
import ../music/arranger
import ../music/player { Player }
import ./listening { mix_in }
import ./mixer
import ./walker { Walker }

const rate = 16_000

// The page gives the engine a new mix about this often.
const samples_per_mix = 500

// The roof once the swell is over.
fn all_in_a_row() -> Mix {
  sources = Player.all.flat_map(player => {
    placement = Placement { gain: 0.85, bearing: [-0.6, -0.3, 0.0, 0.3, 0.6][Int(player)] }
    Band.all.map(band => Source { voice: :player(player), band, placement })
  })

  Mix { sources, echo: 0.1 }
}

// Plays on for some quarters of a second, and gives the level of each in decibels.
fn levels(edit engine: Engine, quarters: Size, mix_at: fn(F64) -> Mix) -> List<F64> {
  var heard = Recording {}
  for played in 0..quarters * rate / 4 by samples_per_mix {
    engine.set_mix(mix_at(F64(played) / F64(rate)))
    heard.extend(record(edit engine, samples_per_mix))
  }

  List.filled_by(quarters, i => decibels(heard.part(i * rate / 4, (i + 1) * rate / 4).both_ears()))
}

// The same four seconds of the tune, for someone who stays indoors, who goes up, and who is there.
data Trip { staying: List<F64>, going_up: List<F64>, on_the_roof: List<F64> }

fn Trip.new(house: Building, indoors: Mix, quarters_before: Size) -> Trip {
  var stays = Engine(arranger.arrange(house.number), rate)
  _ = levels(edit stays, quarters_before, _ => indoors)
  var goes = copy stays, is_there = copy stays
  Trip {
    staying: levels(edit stays, 16, _ => indoors),
    going_up: levels(edit goes, 16, seconds => mixer.on_the_roof(indoors, seconds)),
    on_the_roof: levels(edit is_there, 16, _ => all_in_a_row()),
  }
}

test "from house 3's hall, the roof begins within 3 dB of it, and ends over 15 dB louder" {
  house = architect.design(3)
  start = Walker(house)
  trip = Trip(house, mix_in(house, start.cell, heading: start.heading), 8)
  expect trip.going_up[0].is_near(trip.staying[0], 3.0)
  expect trip.going_up[15].is_near(trip.on_the_roof[15], 0.1)
  expect trip.going_up[15] > trip.staying[15] + 15.0
}

test "whatever the listener was hearing, the band swells from that to the roof in three seconds" (
  number: HouseNumber,
  place: u16,
  seed: u16,
  followed: Player?,
) {
  set_time_limit(2m)
  house = architect.design(number)
  cell = place % house.layout.cells.size
  open_doors = survey.some_doors(house, seed)
  indoors = mix_in(house, cell, heading: F64(seed), open_doors: open_doors, followed: followed)
  trip = Trip(house, indoors, 2 + seed % 8)
  expect trip.going_up[0].is_near(trip.staying[0], 3.0)
  for quarter in 13..16 {
    expect trip.going_up[quarter].is_near(trip.on_the_roof[quarter], 0.1)
  }

  // If there's far to go, it's well on its way after a second and a half, and not there yet.
  if trip.on_the_roof[6] > trip.staying[6] + 10.0 {
    expect trip.staying[6] + 2.0 < trip.going_up[6] < trip.on_the_roof[6] - 2.0
  }
}
