import test_tabs { BrowserTab, becomes_true, css, wait }
import ../play/bookmark { Bookmark }
import ./driver {
  all_but_mina, all_five, at_minas_door, carry_on_from, door_of_3e, encore, enter, facing_3a, hold,
  is_in_sight, place, reload_and, scroll_down, small_tab, stirring, store_night, text_of, warnings,
}

with test_tabs

test "with every door shut, nobody stirs in the time that it would take to wake them" {
  set_time_limit(5m)
  tab = enter(is_power_cut: true)
  tab.press("2")
  always(() => warnings(tab) == "", () => wait(9s))
}

test "seven seconds twice wake nobody, but eight do, even under the large plan" {
  set_time_limit(5m)
  tab = carry_on_from(at_minas_door)
  for _ in 0..2 {
    tab.press("e")
    wait(7s)
    expect warnings(tab) == stirring
    tab.press("e")
    expect warnings(tab) == ""
  }

  tab.press("e")
  tab.click("Show the plan")
  wait(7800ms)
  expect text_of(tab, "dialog .warnings p") == stirring
  wait(300ms)
  expect text_of(tab, "dialog .warnings p") == "You woke 3A"
  tab.press("escape")
  expect warnings(tab) == "You woke 3A"
  wait(5s)
  for _ in 0..2 { tab.press("e") }
  expect warnings(tab) == "" and tab.count(css(".doorway.open")) == 1
}

test "Volume, and who's being listened for, make no difference to a sleeper" {
  tab = carry_on_from(at_minas_door)
  tab.press("2")
  tab.type("Volume", "100")
  wait(200ms)
  expect warnings(tab) == ""
  tab.press("1")
  tab.type("Volume", "0")
  tab.click("Open the door")
  expect warnings(tab) == stirring
}

test "if one door wakes two neighbors, both are named" {
  set_time_limit(5m)
  tab = carry_on_from(Bookmark { ..at_minas_door, open_doors: Set<Size>.of([door_of_3e]) })
  expect warnings(tab) == stirring
  wait(8s)
  expect warnings(tab) == "You woke 3A | You woke 2F"
}

test "walking into a sleeper's room wakes them at once, which is kept at once, and only once" {
  set_time_limit(5m)
  tab = carry_on_from(Bookmark { ..at_minas_door, stance: facing_3a })
  tab.press("e")
  tab.key_down("w")
  expect becomes_true(1s, () => place(tab) == "Apartment 3A, parlor")
  expect warnings(tab) == "You woke 3A"
  tab.key_up("w")
  reload_and(tab, "Carry on")
  expect place(tab) == "Apartment 3A, parlor" and warnings(tab) == ""
}

test "a reload keeps who's awake and each count, which doesn't run on the street" {
  set_time_limit(5m)
  tab = carry_on_from(Bookmark { ..at_minas_door, sleepers: [:snoring, :awake, :snoring] })
  tab.press("e")
  wait(6s)
  tab.reload()
  wait(1m)
  tab.visit("/?house=12")
  expect tab.has_text(css(".so-far"), "in a power cut")
  tab.click("Carry on")
  wait(2s)
  expect warnings(tab) == stirring
  wait(1s)
  expect warnings(tab) == "You woke 3A"
  expect (tab.stored(:local, "night") else "").contains(`["awake","awake","snoring"]`)
}

test "once the fifth player is found, nobody stirs or wakes" {
  set_time_limit(5m)
  tab = carry_on_from(all_but_mina)
  tab.press("e")
  wait(4500ms)
  expect warnings(tab) == stirring
  hold(tab, "w", 500ms)
  expect tab.is_visible("5 of 5 found")
  always(() => warnings(tab) == "", () => wait(9s))
}

test "on an upright phone, scrolling the street or the night hides no picture and no warning" {
  set_time_limit(5m)
  (width, height, is_fresh) = each((375, 553, true), (390, 664, false))
  tab = small_tab("/?house=12&power=cut", width: width, height: height)
  if not is_fresh { store_night(tab, all_but_mina) }
  scroll_down(tab, 2000.0)
  tab.click(if is_fresh { "Put on headphones and go in" } else { "Carry on" })
  wait(200ms)
  expect is_in_sight(tab, css("canvas"), width, height)

  if is_fresh {
    hold(tab, "w", 1500ms)
    hold(tab, "d", 200ms)
  }

  tab.press("e")
  scroll_down(tab, 2000.0)
  expect tab.bounding_box(css("canvas")).y < -F64(height) / 2.0
  expect warnings(tab) == stirring and is_in_sight(tab, css(".warnings p"), width, height)
  wait(8s)
  expect warnings(tab) == "You woke 3A" and is_in_sight(tab, css(".warnings p"), width, height)
}

// The last two are so short that the roof scrolls too, and what's beside the picture doesn't fit.
const scrolling_windows = [(320, 568), (390, 844), (700, 900), (280, 300), (568, 200)]

test "every way of going indoors shows the whole picture, however the screen before was scrolled" {
  set_time_limit(5m)
  (width, height) = each(scrolling_windows)
  tab = small_tab("/?house=12", width: width, height: height)
  tab.set_frame_rate(2)
  store_night(tab, all_five)
  for way_in in [
    "Carry on",
    "Go back inside",
    "Try another house",
    "Start again",
    "Put on headphones and go in",
  ] {
    match way_in {
      "Go back inside" | "Try another house" => tab.press_in(encore, "enter")
      "Start again" => tab.reload()
      "Put on headphones and go in" => tab.visit("/?house=12")
      else => {}
    }

    tab.focus(way_in)
    scroll_down(tab, 2000.0)
    tab.press("enter")
    expect is_in_sight(tab, css("canvas"), width, height)
  }
}

test "a warning is in sight wherever the night is scrolled to, and clear of the picture's words" {
  set_time_limit(5m)
  (width, height) = each(scrolling_windows)
  tab = carry_on_from(at_minas_door)
  tab.resize(width, height)
  tab.press("e")
  for words in tab.bounding_boxes(css(".place, .tips")) {
    expect not words.overlaps(tab.bounding_box(css(".warnings p")))
  }

  for _ in 0..8 {
    expect warnings(tab) == stirring and is_in_sight(tab, css(".warnings p"), width, height)
    scroll_down(tab, 130.0)
  }
}
