import test_tabs { BrowserTab, css, wait }
import ../neighbors/slumber { Sleep }
import ../play/bookmark { Bookmark, Stance }
import ./driver {
  all_five, at_minas_door, carry_on_from, directions, door_of_3e, enter, hold, house, outside_3e,
  step,
}

with test_tabs

// Whether the pianist's blue jacket is anywhere on a line across the picture.
fn shows_pianist(tab: BrowserTab) -> Bool {
  box = tab.bounding_box(css("canvas"))
  for percent in 30..50 {
    color = tab.color_at(css("canvas"), box.width * F64(percent) / 100.0, box.height * 0.56)
    if (color.r, color.g, color.b) == (0x7f, 0xb4, 0xff) { return true }
  }

  false
}

test "a player can't be seen until their door is opened" {
  tab = enter()
  var at: Size = 0
  for side in directions(0, house.seat(:piano))[..7] { at = step(tab, at, side) }
  hold(tab, "left", 700ms)
  expect not shows_pianist(tab)
  tab.click("Open the door")
  wait(1s)
  expect shows_pianist(tab)
}

// The sum of the red, green and blue at a point that's this far across and down the picture.
fn brightness(tab: BrowserTab, across: F64, down: F64) -> Int {
  box = tab.bounding_box(css("canvas"))
  color = tab.color_at(css("canvas"), box.width * across, box.height * down)
  color.r + color.g + color.b
}

// The door is 4 m ahead and 1 m to the right, which puts it an eighth of the picture off center.
test "in a power cut, the door of 4A's kitchen can't be seen until you walk toward it" {
  set_time_limit(2m)
  tab = enter(is_power_cut: true)
  tab.press("2")
  wait(200ms)
  for percent in 36..=64 by 2 { expect brightness(tab, F64(percent) / 100.0, 0.5) == 0 }
  hold(tab, "w", 800ms)
  expect brightness(tab, 0.75, 0.5) > 60
}

test "that door can be seen from the start once the power is back" {
  stance = Stance { cell: 0, x: 5.0, y: 5.0, heading: 1.57 }
  tab = carry_on_from(Bookmark { ..all_five, stance })
  expect brightness(tab, 0.63, 0.5) > 30
}

const inside_3e = 166

test "in a power cut, a player is lost in the dark until they're found, and is then candlelit" {
  set_time_limit(2m)
  stance = Stance { cell: outside_3e, x: 7.0, y: 5.0, heading: 0.03 }
  (visited, is_found) = each((outside_3e, false), (inside_3e, true))
  tab = carry_on_from(Bookmark {
    ..at_minas_door,
    stance,
    visited: [visited],
    open_doors: Set<Size>.of([door_of_3e]),
  })

  expect shows_pianist(tab) == is_found and (brightness(tab, 0.58, 0.42) > 100) == is_found
}

// From 2.6 m, a face that's 1.24 m up is 52% of the way down the picture, and one at 0.74 m is 64%.
test "a neighbor who's awake sits up in bed, and one who's asleep lies on the pillow" {
  set_time_limit(2m)
  (sleeper, highest, lowest) = each((Sleep.awake, 49, 56), (Sleep.snoring, 61, 68))
  tab = carry_on_from(Bookmark {
    ..all_five,
    stance: Stance { cell: 127, x: 5.0, y: 7.9, heading: 2.91 },
    sleepers: [sleeper, :snoring, :snoring],
  })

  // The face is somewhere on a line down the middle of the picture.
  tab.resize(800, 800)
  wait(200ms)
  box = tab.bounding_box(css("canvas"))
  face = List.filled_by(30, i => 40 + i).filter(percent => {
    color = tab.color_at(css("canvas"), box.width / 2.0, box.height * F64(percent) / 100.0)
    (color.r, color.g, color.b) == (0xd9, 0xa4, 0x7f)
  })

  expect not face.is_empty() and face.all(percent => highest <= percent <= lowest)
}
