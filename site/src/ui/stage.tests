import test_tabs { BrowserTab, css, wait }
import ./driver { directions, enter, hold, house, step }

with test_tabs

// Whether the pianist's blue jacket is anywhere on a line across the picture.
fn shows_pianist(tab: BrowserTab) -> Bool {
  box = tab.bounding_box(css("canvas"))
  for percent in 30..50 {
    color = tab.color_at(css("canvas"), box.width * F64(percent) / 100.0, box.height * 0.56)
    if (color.r, color.g, color.b) == (0x7f, 0xb4, 0xff) { return true }
  }

  false
}

test "a player can't be seen until their door is opened" {
  tab = enter()
  var at: Size = 0
  for side in directions(0, house.seat(:piano))[..7] { at = step(tab, at, side) }
  hold(tab, "left", 700ms)
  expect not shows_pianist(tab)
  tab.click("Open the door")
  wait(1s)
  expect shows_pianist(tab)
}
