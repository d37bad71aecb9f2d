import test_tabs { BrowserTab, css, wait }
import ../house/architect
import ./driver {
  all_but_mina, carry_on_from, enter, find_everyone, hold, house, is_in_sight, ordinary, place,
  reload_and, text_of, walk_to_room, you,
}

with test_tabs

// The plan puts a point at 66 + 11.6 x - 2.8 y across and 478 + 7.2 y down, less 154 for each
// floor.
test "the plan marks the listener, and each player only once they've been found" {
  tab = enter()
  expect you(tab).text() == "110.0 52.0" and text_of(tab, ".floor.current") == "4"
  expect (tab.attribute(css(".beam"), "d") else "").contains("L144.8 52.0L")
  expect tab.count(css(".pin")) == 0 and tab.is_visible("0 of 5 found")

  // The pianist is at 7 m east and 1 m south, on the third floor.
  _ = walk_to_room(tab, 0, house.seat(:piano))
  expect place(tab) == "Apartment 3E, parlor" and text_of(tab, ".floor.current") == "3"
  expect text_of(tab, ".pin") == "Piano" and tab.is_visible("1 of 5 found")
  expect tab.attribute(css(".pin"), "transform") == "translate(144.4 177.2)"

  // The one door that was opened is from 6.5 to 7.5 m east, and 4 m south.
  expect tab.attribute(css(".doorway.open"), "d") == "M141.8 198.8L130.2 198.8"
}

// In 430 they're side by side, and in 920 the drummer is just north of the saxophonist.
test "two players who share a wall each have a mark and a name that can be seen" {
  set_time_limit(5m)
  (number, neighbor) = each((430, Player.bass), (920, Player.sax))
  building = architect.design(number)
  tab = enter(building: building)
  at = walk_to_room(tab, 0, building.seat(:drums), building: building)
  _ = walk_to_room(tab, at, building.seat(neighbor), building: building)

  boxes = tab.bounding_boxes(css(".pin text, .pin circle:not(.halo)"))
  expect boxes.size == 4
  for i, box in boxes { expect not boxes[..i].any(other => other.overlaps(box)) }
}

// With all five found, one tap has to show the whole plan in a window of this size.
fn check_readable(tab: BrowserTab, width: Int, height: Int) {
  tab.resize(width, height)
  expect is_in_sight(tab, "Show the plan", width, height)
  tab.tap("Show the plan")
  expect text_of(tab, ".pin") == "Double bass | Drums | Piano | Vibraphone | Saxophone"
  expect tab.count(css(".slab")) == 4 and tab.count(css(".plan .route")) == 3
  expect is_in_sight(tab, css(".slab, .floor, .you, .route, .pin text, .legend"), width, height)

  // A mark is as wide as its name's type is high, whatever the plan's scale.
  marks = tab.bounding_boxes(css(".pin circle:not(.halo)"))
  names = tab.bounding_boxes(css(".pin text"))
  for mark in marks { expect mark.width >= 11.0 }
  for name in names { expect name.height.round() >= 12.0 }
  boxes = marks + names
  for i, box in boxes { expect not boxes[..i].any(other => other.overlaps(box)) }
  tab.press("escape")
}

test "on a phone, upright or sideways, one tap shows the whole plan with names that can be read" {
  set_time_limit(10m)
  tab = enter()
  find_everyone(tab)
  for (width, height) in [(844, 390), (667, 375), (390, 700)] { check_readable(tab, width, height) }
}

test "the plan can be read in any phone's or tablet's window that's 667 wide or 700 high" {
  set_time_limit(10m)
  tab = enter()
  find_everyone(tab)
  for width in [360, 430, 600, 667, 768, 932, 1180] {
    for height in [375, 430, 600, 670, 700, 820, 1180] {
      if width >= 667 or height >= 700 { check_readable(tab, width, height) }
    }
  }
}

test "Escape or a tap anywhere puts the plan away, and a key that was let go meanwhile isn't held" {
  tab = enter()
  tab.key_down("w")
  tab.tap("Show the plan")
  tab.key_up("w")
  expect tab.count(css("dialog")) == 1
  target = each("", "Close", css(".plan"), css(".legend"))
  if target == "" { tab.press("escape") } else { tab.tap(target) }
  stopped = you(tab)
  wait(500ms)
  expect tab.count(css("dialog")) == 0 and you(tab) == stopped
  hold(tab, "w", 500ms)
  expect you(tab).x > stopped.x + 10.0
}

test "the plan is laid out again if the phone is turned while it's shown" {
  tab = enter()
  tab.resize(390, 700)
  tab.tap("Show the plan")
  expect tab.attribute(css(".plan"), "viewBox") == "0 0 330 620"
  tab.resize(844, 390)
  expect tab.attribute(css(".plan"), "viewBox") == "0 0 660 312"
}

test "at 1280 by 800 the plan is beside the picture, and has no button" {
  tab = enter()
  tab.resize(1280, 800)
  expect not tab.is_visible("Show the plan")
  plan = tab.bounding_box(css(".plan"))
  expect plan.width > 312.0 and plan.height > 620.0
  expect not plan.overlaps(tab.bounding_box(css("canvas")))
}

fn lines_of(tab: BrowserTab) -> List<Text> {
  [".halls", ".explored", ".walls"].map(path => tab.attribute(css(path), "d") else "")
}

test "in a power cut, the plan has only what's been walked or entered, even after a reload" {
  set_time_limit(2m)
  tab = enter(is_power_cut: true)
  tab.press("2")
  square = "M101.2 44.8L124.4 44.8L118.8 59.2L95.6 59.2Z"
  expect lines_of(tab) == [square, square, "M118.8 59.2L95.6 59.2"]
  expect tab.count(css(".doorway, .pin, .route, .bed")) == 0

  // That's three cells of hall, with five walls, and a kitchen of four cells, with two doors.
  _ = walk_to_room(tab, 0, house.seat(:drums))
  drawn = lines_of(tab)
  expect drawn.map(path => path.bytes.count(letter => letter == 'M')) == [3, 7, 5 + 8]
  reload_and(tab, "Carry on")
  expect lines_of(tab) == drawn
  tab.click("Show the plan")
  expect tab.count(css(".doorway")) == 2 and text_of(tab, ".pin") == "Drums"
  expect tab.count(css(".route, .bed")) == 0
}

test "the fifth player brings back the whole plan, with three beds that an ordinary night lacks" {
  set_time_limit(2m)
  ordinary = enter()
  whole = lines_of(ordinary)
  expect ordinary.count(css(".bed")) == 0
  ordinary.close()

  tab = carry_on_from(all_but_mina)
  tab.press("e")
  hold(tab, "w", 500ms)
  expect lines_of(tab)[0] == whole[0] and lines_of(tab)[2] == whole[2]
  expect tab.count(css(".doorway")) == 50 and tab.count(css(".plan .route")) == 3

  // The bed in 3A is at 5 m east and 11 m south.
  expect tab.count(css(".bed")) == 3 and tab.count(css(".bed[d^='M93.2 249.2']")) == 1
}

test "the routes are from whoever is listened for, or else the last found, who's greeted once" {
  set_time_limit(2m)
  tab = carry_on_from(ordinary(all_but_mina))
  tab.press("e")
  hold(tab, "w", 500ms)
  expect text_of(tab, ".greeting p") == "You found Mina, on the drums"
  expect tab.is_visible("From Mina to you:")
  tab.press("1")
  expect tab.is_visible("From Otis to you:")
  tab.press("1")
  expect tab.is_visible("From Mina to you:")

  // The second step in goes on to a part of the kitchen that's new.
  wait(5s)
  for (key, time, there) in [
    ("s", 500ms, "Floor 4, hall"),
    ("w", 1300ms, "Apartment 4A, kitchen"),
  ] {
    always(() => text_of(tab, ".greeting p") == "", () => hold(tab, key, time))
    expect place(tab) == there
  }
}
