import random
import ../acoustics/hearing
import ../acoustics/survey
import ../acoustics/transmission { Fabric }
import ../house/architect
import ../house/samples
import ./mixer
import ./notebook { Notebook }
import ./walker { Intent }

const cottage = samples.cottage()

// This is in the middle of the cell outside the players' door.
const at_the_door = Bookmark {
  house: 1,
  stance: Stance { cell: 7, x: 5.0, y: 5.0, heading: 0.0 },
  open_doors: Set<Size>.of([0]),
  visited: [0, 12, 7],
  seconds_searching: 9.5,
  doors_tried: Set<Size>.of([0]),
}

fn fits_at(cell: Size, x: F64, y: F64) -> Bool {
  Bookmark { ..at_the_door, stance: Stance { cell, x, y, heading: 0.0 } }.fits(cottage)
}

test "a bookmark doesn't fit if it names another house, or a cell or a door that's not there" {
  expect at_the_door.fits(cottage)
  expect not Bookmark { ..at_the_door, house: 2 }.fits(cottage)
  expect not Bookmark { ..at_the_door, visited: [0, 13] }.fits(cottage)
  expect not Bookmark { ..at_the_door, open_doors: Set<Size>.of([1]) }.fits(cottage)
  expect not Bookmark { ..at_the_door, doors_tried: Set<Size>.of([1]) }.fits(cottage)
  expect not fits_at(13, 5.0, 5.0)
}

test "nor if it has more sleepers than the house has beds, or fewer" {
  with_a_bed = Building { ..cottage, beds: [12] }
  expect Bookmark { ..at_the_door, sleepers: [:awake] }.fits(with_a_bed)
  expect not Bookmark { ..at_the_door, sleepers: [:awake, :awake] }.fits(with_a_bed)
  expect not at_the_door.fits(with_a_bed)
}

test "nor if the listener is outdoors, in a wall, in another cell or wedged behind a player" {
  expect not fits_at(7, -40.0, 5.0) and not fits_at(7, 1e308, -1e308)
  expect not fits_at(7, 5.0, 6.01)
  expect not fits_at(7, 3.0, 5.0) and fits_at(6, 3.0, 5.0)
  expect not fits_at(9, 9.7, 5.7)
}

test "nor if they're inside a player, who might push them out through a wall" {
  stance = Stance { cell: 218, x: 17.0, y: each(3.0, 2.9125, 2.01), heading: 0.0 }
  expect not Bookmark { ..at_the_door, house: 237, stance }.fits(architect.design(237))
}

test "a time before the night began, or a heading that's past a half turn, can't be read" {
  text = json.encode(at_the_door)
  expect json.try_decode<Bookmark>(text) == at_the_door
  expect json.try_decode<Bookmark>(text.replace("9.5", "-9.5")) is none
  expect json.try_decode<Bookmark>(text.replace("9.5", "1e999")) is none
  expect json.try_decode<Bookmark>(text.replace(`"heading":0`, `"heading":4`)) is none
}

// Doors are worked at random, so some of these are saved just as one has shut on the listener.
test "wherever someone has blundered, their night is read back, and sounds as it did" (
  number: HouseNumber,
  place: u16,
  seed: u16,
) {
  set_time_limit(2m)
  house = architect.design(number)
  cell = place % house.layout.cells.size
  if house.seats.has(cell) { return }
  var listener = Walker { cell, feet: house.center(cell), heading: 0.0 }, notes = Notebook()
  var rng = random.new(seed), open_doors = survey.some_doors(house, seed), intent = Intent {}
  for frame in 0..300 {
    if rng.chance(0.1) {
      intent = Intent { forward: 1.0, turn: F64(rng.between(-1, 1)) }
    }

    listener.advance(house, open_doors, intent, 1.0 / F64(rng.between(8, 30)))
    notes.visit(house, listener.cell)
    if rng.chance(0.1) and listener.door_in_reach(house) is some(it) {
      if open_doors.has(it.door) {
        open_doors.swap_remove(it.door)
      } else {
        open_doors.add(it.door)
      }
    }

    text = json.encode(Bookmark {
      house: number,
      stance: Stance.of(listener),
      open_doors,
      visited: notes.visited.keys(),
      seconds_searching: F64(frame),
      doors_tried: open_doors,
    })

    kept = json.decode<Bookmark>(text)
    expect kept.fits(house)
    again = kept.stance.walker(house)
    expect again == Walker { ..listener, tilt: 0.0 }
    expect Notebook.retrace(house, kept.visited).found.keys() == notes.found.keys()
    if frame % 100 == 99 {
      fabric = Fabric.of(house.layout)
      before = hearing.listen(house, fabric, open_doors, listener.cell)
      after = hearing.listen(house, fabric, kept.open_doors, again.cell)
      expect after == before
      expect mixer.indoors(house, after, again) == mixer.indoors(house, before, listener)
    }
  }
}
