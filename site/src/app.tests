import test_tabs { BrowserTab, css, open_tab, wait }

with test_tabs

// House 12 starts facing east. The stairs are on the left, and 4A is two cells on, to the right.
fn enter() -> BrowserTab {
  tab = open_tab("/?house=12")
  tab.set_frame_rate(10)
  wait(200ms)
  tab
}

fn hold(tab: BrowserTab, key: Str, time: Duration) {
  tab.key_down(key)
  wait(time)
  tab.key_up(key)
}

fn place(tab: BrowserTab) -> Text { tab.texts(css(".place")).join("") }

test "the arrow keys turn and walk down the stairs" {
  tab = enter()
  expect place(tab) == "Floor 4, hall"
  hold(tab, "left", 700ms)
  hold(tab, "up", 1s)
  expect place(tab) == "Stairs between 3 and 4"
}

test "a door keeps you out until you open it" {
  tab = enter()
  expect not tab.is_visible("Open the door")
  hold(tab, "w", 1500ms)
  hold(tab, "d", 1s)
  expect place(tab) == "Floor 4, hall"
  tab.click("Open the door")
  hold(tab, "d", 400ms)
  expect place(tab) == "Apartment 4A, kitchen" and tab.is_visible("Close the door")
  tab.press("e")
  hold(tab, "a", 1s)
  expect place(tab) == "Apartment 4A, kitchen"
}
