// Makes one player's sound visible. Highs drift along their route as notes, and lows ripple out of
// the last wall, floor or ceiling that they cross.
import math { tau }
import ../acoustics/hearing { Arrival }
import ../house/building { Building }
import ../house/grid { Direction }
import ../house/space { Point }
import ./surfaces

pub type Form = note(Point) | ring(List<Point>)

// It's painted along with its cell, so that nearer walls hide it.
pub data Trace { cell: Size, form: Form, color: Literal, opacity: F64 }

pub fn of(building: Building, arrival: Arrival, beats: F64) -> List<Trace> {
  :player(player) = arrival.voice else return []
  match arrival.band {
    :low => ripples(building, arrival, beats, player.color)
    :middle => []
    :high => notes(building, arrival, beats, player.color)
  }
}

// Only the end of the route shows, so the rest has to be found by ear.
const cells_shown = 4.0
const notes_in_cell = 3

fn notes(building: Building, arrival: Arrival, beats: F64, color: Literal) -> List<Trace> {
  last = arrival.cells.size - 1
  var found = List<Trace>()
  for slot in 0..last * notes_in_cell {
    traveled = (F64(slot) + beats.floor_mod(1.0)) / F64(notes_in_cell)
    left = F64(last) - traveled
    if left > cells_shown { continue }

    step = slot / notes_in_cell
    (from, to, share) = (arrival.cells[step], arrival.cells[step + 1], traveled - F64(step))
    on_route = building.center(from) + (building.center(to) - building.center(from)) * share

    // Each note moves on by one slot a beat, so this angle stays with it.
    swirl = (F64(slot) - beats.floor()) * 2.4 + traveled
    drift = Point {
      x: 0.35 * swirl.cos(),
      y: 0.35 * swirl.sin(),
      z: 1.25 + 0.35 * (swirl * 1.7).sin(),
    }

    found.push(Trace {
      cell: if share < 0.5 { from } else { to },
      form: :note(on_route + drift),
      color,
      opacity: min(min(left * 3.0, cells_shown - left), 0.9),
    })
  }

  found
}

fn ripples(building: Building, arrival: Arrival, beats: F64, color: Literal) -> List<Trace> {
  for i in reverse 1..arrival.cells.size {
    (beyond, cell) = (arrival.cells[i - 1], arrival.cells[i])
    if Direction.all.any(side => building.layout.exit(cell, side)?.to == beyond) { continue }
    return List.filled_by(3, wave => {
      spread = (F64(wave) + beats.floor_mod(1.0)) / 3.0
      Trace {
        cell,
        form: :ring(ring(building, cell, beyond, spread * 0.95)),
        color,
        opacity: 0.7 * (1.0 - spread),
      }
    })
  }

  []
}

// A circle on the surface of `cell` that `beyond` is behind.
fn ring(building: Building, cell: Size, beyond: Size, radius: F64) -> List<Point> {
  here = building.center(cell)
  toward = (building.center(beyond) - here) / space.cell_size
  List.filled_by(32, i => {
    angle = tau * F64(i) / 32.0
    (x, y) = (radius * angle.cos(), radius * angle.sin())
    if toward.flat() == Point {} {
      here + Point { x, y, z: if toward.z > 0.0 { surfaces.ceiling_height } else { 0.0 } }
    } else {
      here + toward.flat() * (space.cell_size / 2.0) + toward.to_right() * x + space.up(1.4 + y)
    }
  })
}
