import ../acoustics/transmission { Fabric }
import ../house/architect
import ../house/grid { Direction }
import ../house/layout
import ./beds

const all_awake = [Sleep.awake; 3]

fn locked_in_house(number: building.HouseNumber, sleepers: [Sleep], listener: Size) -> List<Size> {
  locked_doors(beds.made_up(architect.design(number)), sleepers, true, listener).keys().sorted()
}

// Door 15 is 3A's front door, and 16 leads on to its study. Door 46 is 1E's.
test "a neighbor who's awake locks their front door, and one who's only stirring doesn't" {
  expect locked_in_house(12, [:snoring, :stirring(7_999_999), :snoring], 0).is_empty()
  expect locked_in_house(12, [:awake, :stirring(7_999_999), :snoring], 0) == [15]
  expect locked_in_house(12, [:awake, :awake, :snoring], 0) == [15, 46]
}

// 3D's parlor has cell 164 and door 21, and its kitchen has cell 170 and door 23.
test "both of two front doors are locked, but neither while the listener is in either room" {
  sleepers = [Sleep.awake, :snoring, :snoring]
  expect locked_in_house(21, sleepers, 31) == [21, 23]
  expect locked_in_house(21, sleepers, each(164, 170)).is_empty()
}

// The doors that someone would find who went round the halls looking for these apartments.
fn doors_into(house: Building, apartments: [Text?]) -> Set<Size> {
  halls = house.cell_ids().filter(cell => house.room_at(cell).apartment is none)
  exits = halls.flat_map(cell => Direction.all.filter_map(side => house.layout.exit(cell, side)))
  Set.of(
    exits.filter(exit => apartments.has(house.room_at(exit.to).apartment)).filter_map(it => it.door)
  )
}

test "in every house, the locks are on the doors from the halls to whoever is awake, in the dark" {
  set_time_limit(5m)
  for number in 1..=999 {
    house = beds.made_up(architect.design(number))
    expect locked_doors(house, all_awake, false, layout.start).is_empty()
    for bits in 0..8 {
      awake = [0, 1, 2].filter(i => ((bits >> i) & 1) == 1)
      sleepers = List.filled_by(3, i => if awake.has(i) { Sleep.awake } else { Sleep.snoring })
      expect locked_doors(house, sleepers, true, layout.start)
        == doors_into(house, awake.map(i => house.room_at(house.beds[i]).apartment))
    }
  }
}

fn within_reach(house: Building, from: Size, locked: Set<Size>) -> Set<Size> {
  unlocked = Set.of(house.door_ids()).difference(locked)
  var reached = Set.of([from]), waiting: List<Size> = [from]
  while waiting.pop() is some(cell) {
    for next in house.layout.surroundings(cell, unlocked) {
      if reached.add(next) { waiting.push(next) }
    }
  }

  reached
}

// With fewer awake there are only fewer locks.
test "in every house, with everyone awake, all five players can be reached from every cell" {
  set_time_limit(5m)
  for number in 1..=999 {
    house = beds.made_up(architect.design(number))

    // Every way can be walked back, so cells with the same locks share one search.
    var searches = Map<List<Size>, Set<Size>>()
    for cell in house.cell_ids() {
      locked = locked_doors(house, all_awake, true, cell)
      if not searches.has(locked.keys()) {
        searches[locked.keys()] = within_reach(house, house.seats[0], locked)
      }

      reached = searches.get(locked.keys()) else panic("it's been searched")
      expect reached.has(cell) and house.seats.all(seat => reached.has(seat))
    }
  }
}

// The best that a short cut through an apartment can do is with its inner door open, and the halls'
// doors shut.
test "in every house, the highs never lead anyone in the halls to a locked door" {
  set_time_limit(5m)
  for number in 1..=999 {
    house = beds.made_up(architect.design(number))
    (fabric, locked) = (Fabric.of(house.layout), locked_doors(house, all_awake, true, layout.start))
    private = house.door_ids().filter(id => house.room_at(house.doors[id].cell).kind != :hall)
    highs = fabric.network(Set.of(private).difference(locked), :high)
    halls = house.cell_ids().filter(cell => house.room_at(cell).apartment is none)
    for seat in house.seats {
      for route in highs.best_routes(halls, seat) {
        steps = route?.steps else panic("no route")
        expect not steps.any(step => fabric.passages[step].barrier is :door(it) and locked.has(it))
      }
    }
  }
}
