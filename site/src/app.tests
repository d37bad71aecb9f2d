import test_tabs { becomes_true, css, open_tab, wait }
import ./ui/driver {
  at_minas_door, carry_on_from, enter, hold, listened_for, ordinary, place, text_of, you,
}

with test_tabs

test "the README's example finds Mina, even for someone who's half a second slow to let go" {
  set_time_limit(2m)
  tab = enter()
  tab.press("2")
  expect place(tab) == "Floor 4, hall" and tab.is_visible("Highs through a closed door")
  expect tab.name_of(css(".readout li:last-child .arrow")) == "ahead"
  tab.key_down("w")
  expect becomes_true(1s, () => tab.has_text(css(".door"), "Open the door"))
  wait(each(0ms, 500ms))
  tab.key_up("w")
  tab.press("e")
  expect tab.is_visible("Highs through an open door")
  tab.key_down("w")
  hold(tab, "d", 1500ms)
  expect tab.is_visible("You found Mina, on the drums") and tab.is_visible("1 of 5 found")
}

test "the arrow keys turn and walk down the stairs" {
  tab = enter()
  expect place(tab) == "Floor 4, hall"
  hold(tab, "left", 700ms)
  hold(tab, "up", 1s)
  expect place(tab) == "Stairs between 3 and 4"
}

test "a door keeps you out until you open it" {
  tab = enter()
  expect tab.count(css(".door")) == 0
  hold(tab, "w", 1500ms)
  hold(tab, "d", 1s)
  expect place(tab) == "Floor 4, hall"
  tab.click("Open the door on your right")
  hold(tab, "d", 400ms)
  expect place(tab) == "Apartment 4A, kitchen" and tab.is_visible("Close the door on your left")
  tab.press("e")
  hold(tab, "a", 1s)
  expect place(tab) == "Apartment 4A, kitchen"
}

test "dragging the picture turns, and the pointer does nothing once it's let go" {
  tab = enter()
  width = tab.bounding_box(css("canvas")).width
  tab.point_at(css("canvas"), width * 0.75, 200.0)
  tab.pointer_down()
  tab.point_at(css("canvas"), width * 0.25, 200.0)
  tab.pointer_up()
  tab.point_at(css("canvas"), width * 0.9, 200.0)
  hold(tab, "up", 1s)
  expect place(tab) == "Stairs between 3 and 4"
}

test "the pad walks until it's let go, even if the pointer has slid off or a touch is interrupted" {
  tab = enter()
  start = you(tab)
  tab.hover("Walk forward")
  tab.pointer_down()
  wait(500ms)
  tab.point_at(css("canvas"), 400.0, 200.0)
  tab.pointer_up()
  tab.finger_down("Walk forward", 20.0, 20.0)
  wait(500ms)
  tab.cancel_touch()
  stopped = you(tab)
  wait(500ms)
  expect stopped.x > start.x + 25.0 and you(tab) == stopped
}

test "two keys for the same move are no faster, and it goes on until both are let go" {
  tab = enter()
  tab.key_down("w")
  hold(tab, "up", 500ms)
  wait(500ms)

  // A second's walk is 2.6 m, and the plan has 11.6 units to the meter.
  expect (you(tab).x - 110.0).is_near(30.16, 0.1)
}

test "E and the numbers do nothing with Ctrl, Alt or Meta, and holding E works a door once" {
  tab = carry_on_from(ordinary(at_minas_door))
  for modifier in ["ctrl", "alt", "meta"] {
    for key in ["e", "2"] { tab.press("{modifier}+{key}") }
    expect tab.is_visible("Open the door") and listened_for(tab) == ""
  }

  tab.key_down("e")
  for _ in 0..3 {
    tab.key_repeat("e")
    expect tab.is_visible("Close the door")
  }

  tab.key_up("e")
  wait(1s)
  expect tab.is_visible("Close the door")
}

test "a key that's down when the window loses the focus stops walking until it's pressed again" {
  tab = enter()
  start = you(tab)
  tab.key_down("w")
  wait(500ms)
  tab.hide()
  tab.show()
  stopped = you(tab)
  wait(500ms)
  expect stopped.x > start.x + 10.0 and you(tab) == stopped
  tab.key_up("w")
  hold(tab, "w", 500ms)
  expect you(tab).x > stopped.x + 10.0
}

test "the arrows set the volume after tabbing to it, but walk after clicking it" {
  tab = enter()
  tab.press_in("Volume", "left")
  expect tab.value("Volume") == "80"
  tab.click("Volume")
  volume = tab.value("Volume")
  hold(tab, "up", 500ms)
  expect tab.value("Volume") == volume and you(tab).x > 120.0
}

test "it fits a phone" {
  tab = enter()
  tab.resize(360, 740)
  tab.press("3")
  hold(tab, "w", 1500ms)
  expect not tab.overflows_horizontally(css("html, .lineup button, .readout"))
  expect not tab.bounding_box(css(".door")).overlaps(tab.bounding_box("Walk forward"))
}

test "a link names a house, which can be swapped for another before going in" {
  tab = open_tab("/?house=12")
  expect text_of(tab, ".when") == "2 a.m., 12 Cadence Street"
  tab.click("Try another house")
  number = text_of(tab, ".outdoors text")
  tab.click("Put on headphones and go in")
  expect number != "12" and tab.address() == "/?house={number}"
}

test "after swapping a linked house on the street, the address is the new one's" {
  tab = open_tab("/?house=12")
  tab.click("Try another house")
  expect tab.address() == "/?house={text_of(tab, ".outdoors text")}"
}

test "however a house was chosen, reloading leads back to it" {
  tab = open_tab(each("/", "/?house=12", "/?house=attic"))
  (swaps, goes_in) = each((0, true), (1, false), (2, false), (2, true))
  for _ in 0..swaps { tab.click("Try another house") }
  chosen = text_of(tab, ".when")
  if goes_in { tab.click("Put on headphones and go in") }
  tab.reload()
  expect text_of(tab, ".when") == chosen
}

test "a link to a house that doesn't exist leads to one that does" {
  tab = open_tab("/?house={each("0", "1000", "attic")}")
  expect text_of(tab, ".outdoors text").to_int() is some(1..=999)
}

test "nothing that's pressed at random breaks the page" {
  set_time_limit(5m)
  tab = enter()
  tab.run_random_steps(30)
  expect tab.count(css("h1")) == 1
}
