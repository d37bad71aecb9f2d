import test_tabs { BrowserTab, becomes_true, css, wait }
import ../house/architect
import ../house/building { Building }
import ../music/player { Player }
import ../play/bookmark { Bookmark, Stance }
import ./driver {
  all_five, at_minas_door, carry_on_from, directions, door_of_3a, door_of_3e, encore, enter,
  facing_3a, hold, house, kept, ordinary, outside_3a, outside_3e, place, reload_and, small_tab,
  step, stirring, use_door, warnings,
}

with test_tabs

// These are the cells of house 12's halls that have the other sleepers' front doors beside them.
const outside_2f = 60
const outside_1e = 81

const at_3a = Bookmark { ..at_minas_door, stance: facing_3a, visited: [outside_3a] }

fn open_doors(tab: BrowserTab) -> Int { tab.count(css(".doorway.open")) }
fn padlocks(tab: BrowserTab) -> Int { tab.count(css(".padlock")) }

fn walk(tab: BrowserTab, from: Size, to: Size, building: Building = house) {
  var at = from
  for side in directions(from, to, building: building) {
    at = step(tab, at, side, building: building)
  }
}

// Looks in on each player and shuts the door again, and returns the cell where it ends up.
fn tiptoe(tab: BrowserTab, from: Size, players: [Player]) -> Size {
  var at = from
  for player in players {
    for side in directions(at, house.seat(player)) {
      at = step(tab, at, side)
      if house.share_room(at, house.seat(player)) {
        at = step(tab, at, side.opposite())
        use_door(tab, side)
        break
      }
    }
  }

  at
}

test "a neighbor who's woken locks up, through a reload, until the power is back" {
  set_time_limit(10m)
  tab = enter(is_power_cut: true)
  walk(tab, 0, outside_3a)
  tab.click("Open the door on your right")
  wait(7800ms)
  expect warnings(tab) == stirring and open_doors(tab) == 1 and padlocks(tab) == 0
  wait(300ms)
  expect warnings(tab) == "You woke 3A" and open_doors(tab) == 0
  tab.click("Locked on your right")
  tab.press("e")
  expect tab.is_visible("Locked on your right") and open_doors(tab) == 0 and padlocks(tab) == 1

  reload_and(tab, "Carry on")
  expect tab.is_visible("Locked on your right") and padlocks(tab) == 1
  at = tiptoe(tab, outside_3a, [:drums, :vibes, :bass, :sax, :piano])
  expect padlocks(tab) == 0
  walk(tab, at, outside_3a)
  tab.click("Open the door on your right")
  wait(9s)
  reload_and(tab, "Carry on")
  expect tab.is_visible("Close the door on your right")
  tab.click(encore)
  expect tab.has_text(css(".ending"), "It was a power cut, with 1 neighbor woken.")
}

test "a door that's shut after seven seconds isn't locked" {
  set_time_limit(5m)
  tab = carry_on_from(at_3a)
  tab.click("Open the door")
  wait(7s)
  tab.click("Close the door")
  always(() => warnings(tab) == "" and padlocks(tab) == 0, () => wait(2s))
  tab.click("Open the door")
  expect open_doors(tab) == 1
}

test "a locked door keeps you out, and says which side it's on" {
  set_time_limit(5m)
  tab = carry_on_from(Bookmark { ..at_3a, sleepers: [:awake, :snoring, :snoring] })
  tab.click("Locked")
  hold(tab, "w", 1s)
  expect place(tab) == "Floor 3, hall"
  for words in ["Locked on your left", "Locked behind you", "Locked on your right"] {
    hold(tab, "right", 700ms)
    expect tab.is_visible(words)
  }
}

// The door is 3 m east and 6 m south. The plan's tests say where that puts it.
test "the plan and the large plan mark a lock, but not on a door that the listener hasn't passed" {
  set_time_limit(5m)
  tab = carry_on_from(Bookmark { ..at_3a, sleepers: [:awake, :awake, :awake] })
  mark = css(".padlock[d^='M84.0 213.2']")
  tab.resize(1280, 800)
  expect tab.is_visible(mark) and padlocks(tab) == 1 and tab.count(css(".doorway")) == 1
  for (width, height) in [(667, 375), (360, 700)] {
    tab.resize(width, height)
    tab.tap("Show the plan")
    expect tab.count(css("dialog .padlock")) == 1 and tab.bounding_box(mark).height >= 10.0
    tab.press("escape")
  }
}

test "two who wake together lock just their own doors, and trying those counts for nothing" {
  set_time_limit(10m)
  tab = enter(is_power_cut: true)
  walk(tab, 0, outside_3e)
  hold(tab, "left", 700ms)
  tab.click("Open the door")
  wait(8100ms)
  expect warnings(tab) == "You woke 3A | You woke 2F"
  for verb in ["Close", "Open", "Close"] { tab.click("{verb} the door") }
  hold(tab, "right", 700ms)

  for (from, to) in [(outside_3e, outside_3a), (outside_3a, outside_2f)] {
    walk(tab, Size(from), Size(to))
    for _ in 0..3 { tab.click("Locked on your right") }
    expect kept(tab).doors_tried.keys() == [door_of_3e]
      and open_doors(tab) == 0
      and warnings(tab) != stirring
  }

  walk(tab, outside_2f, outside_1e)
  for verb in ["Open", "Close"] { tab.click("{verb} the door on your right") }

  // That's the five players' doors, 1E's, and the one in floor 1's hall.
  _ = tiptoe(tab, outside_1e, [:sax, :bass, :vibes, :piano, :drums])
  tab.click(encore)
  expect tab.has_text(css(".ending"), "and opened 7 doors.")
}

// In house 21, 3D's kitchen and its parlor each have a front door, and there's one between them.
const outside_kitchen = 33
const outside_parlor = 31
const in_kitchen = 170
const parlor_door = 21
const inner_door = 22

test "both of two front doors are shut and locked, which leaves the house as it was before" {
  set_time_limit(10m)
  building = architect.design(21)
  tab = enter(building: building, is_power_cut: true)
  walk(tab, 0, outside_kitchen, building: building)
  before = kept(tab).open_doors
  tab.click("Open the door on your right")
  always(
    () => warnings(tab) == "",
    () => walk(tab, outside_kitchen, outside_parlor, building: building),
  )
  tab.click("Open the door on your right")
  wait(8100ms)
  expect warnings(tab) == "You woke 3D" and tab.is_visible("Locked on your right")
  expect kept(tab).open_doors == before and padlocks(tab) == 2
  walk(tab, outside_parlor, outside_kitchen, building: building)
  expect tab.is_visible("Locked on your right")
}

test "a neighbor who's walked in on waits until the listener has left, even across a reload" {
  set_time_limit(5m)
  tab = carry_on_from(at_3a)
  tab.press("e")
  hold(tab, "w", 700ms)
  expect place(tab) == "Apartment 3A, parlor" and warnings(tab) == "You woke 3A"
  tab.click("Close the door behind you")
  reload_and(tab, "Carry on")
  tab.click("Open the door behind you")
  tab.key_down("s")
  expect becomes_true(1s, () => place(tab) == "Floor 3, hall")
  tab.key_up("s")
  expect tab.is_visible("Locked") and kept(tab).open_doors.is_empty()

  // It has shut on them in its frame, which neither traps them nor spoils the night that's kept.
  reload_and(tab, "Carry on")
  hold(tab, "w", 500ms)
  expect place(tab) == "Floor 3, hall" and tab.is_visible("Locked")
  hold(tab, "a", 1500ms)
  expect kept(tab).stance.x > 5.0
}

test "someone in the kitchen when the parlor wakes can leave, and the inner door stays open" {
  set_time_limit(5m)
  tab = carry_on_from(Bookmark {
    ..at_3a,
    house: 21,
    stance: Stance { cell: in_kitchen, x: 15.0, y: 15.0, heading: 0.0 },
    visited: [outside_kitchen, in_kitchen],
    open_doors: Set<Size>.of([parlor_door, inner_door]),
    sleepers: [:stirring(7_000_000), :snoring, :snoring],
  })

  wait(1s)
  expect warnings(tab) == "You woke 3D"
  tab.click("Open the door")
  hold(tab, "w", 800ms)
  expect tab.is_visible("Locked behind you") and kept(tab).open_doors.keys() == [inner_door]
}

const saved_before_locks = `{"went_in":"2020-01-01T00:00:00Z","bookmark":{"house":12,"stance":{"cell":21,"x":3,"y":5,"heading":3},"open_doors":[15],"visited":[0,21],"seconds_searching":20,"doors_tried":[15],"sleepers":["awake","snoring","snoring"],"has_set_best":false}}`

test "in a night that was saved before there were locks, whoever is awake has locked up" {
  set_time_limit(5m)
  tab = small_tab("/?house=12&power=cut")
  tab.store(:local, "night", saved_before_locks)
  tab.click("Carry on")
  expect tab.is_visible("Locked") and open_doors(tab) == 0
  always(() => warnings(tab) == "", () => wait(1s))

  reload_and(tab, "Start again")
  walk(tab, 0, outside_3a)
  tab.click("Open the door on your right")
  expect open_doors(tab) == 1
}

test "but not if the power was already back" {
  tab = carry_on_from(Bookmark {
    ..all_five,
    stance: facing_3a,
    open_doors: Set<Size>.of([door_of_3a]),
    sleepers: [:awake, :snoring, :snoring],
  })

  expect tab.is_visible("Close the door")
}

test "on an ordinary night, 3A's door stays open for a minute" {
  set_time_limit(10m)
  tab = carry_on_from(ordinary(at_3a))
  tab.click("Open the door")
  wait(1m)
  expect tab.is_visible("Close the door") and open_doors(tab) == 1
}
