import test_tabs { css, wait }
import ./ui/driver { enter, hold, place }

with test_tabs

test "the arrow keys turn and walk down the stairs" {
  tab = enter()
  expect place(tab) == "Floor 4, hall"
  hold(tab, "left", 700ms)
  hold(tab, "up", 1s)
  expect place(tab) == "Stairs between 3 and 4"
}

test "a door keeps you out until you open it" {
  tab = enter()
  expect tab.count(css(".door")) == 0
  hold(tab, "w", 1500ms)
  hold(tab, "d", 1s)
  expect place(tab) == "Floor 4, hall"
  tab.click("Open the door on your right")
  hold(tab, "d", 400ms)
  expect place(tab) == "Apartment 4A, kitchen" and tab.is_visible("Close the door on your left")
  tab.press("e")
  hold(tab, "a", 1s)
  expect place(tab) == "Apartment 4A, kitchen"
}
