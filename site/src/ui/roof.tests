import test_tabs { BrowserTab, becomes_true, css, wait }
import ../music/player { Player }
import ../play/bookmark { Bookmark }
import ./driver {
  Spot, all_but_mina, all_five, carry_on_from, door_of_3e, encore, enter, find_everyone, hold,
  house, kept, listened_for, middle_of, ordinary, place, press_at, text_of, walk_to_room, warnings,
  windows,
}

with test_tabs

test "a whole night: find all five, go up to the roof, and start again in another house" {
  set_time_limit(10m)
  tab = enter()
  var at: Size = 0
  for player in [Player.drums, :piano, :vibes, :bass, :sax] {
    expect not tab.is_visible(encore)
    at = walk_to_room(tab, at, house.seat(player))
  }

  expect text_of(tab, ".pin") == "Double bass | Drums | Piano | Vibraphone | Saxophone"
  expect text_of(tab, ".lineup small") == "Otis, 1F | Mina, 4A | Yusuf, 3E | Ines, 2E | Dot, 1D"
  tab.click(encore)

  // That was 44 cells at 0.77 seconds each, and 1.4 seconds of turning at each door.
  summary = text_of(tab, ".ending p")
  expect summary == "You found the band at 12 Cadence Street in 0:42, and opened 6 doors."

  // Wandering afterward doesn't spoil the result.
  tab.click("Go back inside")
  wait(2s)
  expect place(tab) == "Apartment 1D, parlor"
  tab.click(encore)
  expect text_of(tab, ".ending p") == summary

  tab.click("Try another house")
  wait(300ms)
  number = tab.address().strip_prefix("/?house=") else ""
  expect number != "12" and text_of(tab, "h1") == "{number} Cadence Street"
  expect tab.is_visible("0 of 5 found") and place(tab) == "Floor 4, hall"
  expect tab.count(css(".pin, .doorway.open, .plan .route, .greeting p, .encore, aside > p")) == 0
}

test "the roof has the same Volume as indoors" {
  set_time_limit(10m)
  tab = enter()
  find_everyone(tab)
  tab.type("Volume", "40")
  tab.click(encore)
  expect tab.value("Volume") == "40"
  tab.type("Volume", "0")
  tab.click("Go back inside")
  expect tab.value("Volume") == "0"
}

test "a finished night carries on indoors, and its result is the same word for word" {
  set_time_limit(10m)
  tab = enter()
  find_everyone(tab)
  tab.click(encore)
  summary = text_of(tab, ".ending p")
  tab.reload()
  wait(1m)
  expect tab.has_text(css(".so-far"), "5 of 5 found")
  tab.click("Carry on")
  wait(2s)
  expect place(tab) == "Apartment 1D, parlor" and tab.is_visible("From Dot to you:")
  tab.click(encore)
  expect text_of(tab, ".ending p") == summary

  // The next house's night takes its place.
  tab.click("Try another house")
  tab.reload()
  expect tab.has_text(css(".so-far"), "0 of 5 found") and tab.address() != "/?house=12"
}

test "after the fifth player no time or door counts, and a trip to the roof changes nothing" {
  set_time_limit(2m)
  tab = carry_on_from(Bookmark {
    ..ordinary(all_five),
    seconds_searching: 3665.0,
    doors_tried: Set<Size>.of([door_of_3e]),
  })

  tab.click("Open the door")
  tab.press("3")
  wait(3s)
  tab.click(encore)
  expect text_of(tab, ".ending p")
    == "You found the band at 12 Cadence Street in 61:05, and opened 1 door."
  tab.click("Go back inside")
  expect tab.is_visible("Close the door") and listened_for(tab) == "Piano"
}

// Wakes 3A, finds Mina last and listens for the bass, then goes up and straight back inside.
fn back_from_the_roof_after_a_waking() -> BrowserTab {
  tab = carry_on_from(all_but_mina)
  tab.press("e")
  expect becomes_true(9s, () => warnings(tab) == "You woke 3A")
  hold(tab, "w", 500ms)
  tab.press("1")
  expect tab.is_visible("5 of 5 found") and warnings(tab) == "You woke 3A"
  tab.press_in(encore, "enter")
  tab.click("Go back inside")
  tab
}

test "a trip to the roof ends a warning, but not listening for a player" {
  set_time_limit(2m)
  tab = back_from_the_roof_after_a_waking()
  expect warnings(tab) == "" and listened_for(tab) == "Double bass"
}

test "the next house's night has nothing left over from the last" {
  set_time_limit(2m)
  tab = back_from_the_roof_after_a_waking()
  expect kept(tab).has_set_best and tab.count(css(".greeting p")) == 1
  tab.press_in(encore, "enter")
  tab.click("Try another house")
  wait(600ms)

  saved = kept(tab)
  expect saved.house != 12 and saved.sleepers == [:snoring, :snoring, :snoring]
  expect saved.open_doors.is_empty() and saved.doors_tried.is_empty() and saved.visited == [0]
  expect saved.seconds_searching < 1.0 and not saved.has_set_best
  expect listened_for(tab) == "" and tab.count(css(".tips")) == 1
  expect tab.count(css(".greeting p, .warnings p, .padlock, .pin")) == 0
}

fn shows_the_result(tab: BrowserTab) -> Bool {
  tab.is_visible("You found the band at 12 Cadence Street in 0:00, and opened 0 doors.")
}

fn finished(is_power_cut: Bool) -> BrowserTab {
  tab = carry_on_from(if is_power_cut { all_five } else { ordinary(all_five) })
  tab.set_frame_rate(1)
  tab
}

test "going up with two presses on one spot shows the result, and one press then leaves" {
  set_time_limit(5m)
  is_power_cut = each(false, true)
  tab = finished(is_power_cut)
  for (width, height) in windows {
    tab.resize(width, height)
    spot = middle_of(tab, encore)
    press_at(tab, spot)
    wait(500ms)
    press_at(tab, spot)
    expect shows_the_result(tab)
    wait(2s)
    tab.click("Go back inside")
  }

  tab.click(encore)
  wait(2s)
  tab.click("Try another house")
  expect tab.is_visible("0 of 5 found") and tab.address().ends_with("&power=cut") == is_power_cut
}

test "going up with the same key twice shows the result, and either button is then a key away" {
  set_time_limit(5m)
  tab = finished(each(false, true))
  for key in ["enter", "space"] {
    for pause in [100ms, 2s] {
      tab.press_in(encore, key)
      wait(pause)
      tab.press(key)
      expect shows_the_result(tab)
      for _ in 0..2 { tab.press("tab") }
      tab.press(key)
    }
  }

  tab.press_in(encore, "enter")
  for key in ["tab", "enter"] { tab.press(key) }
  expect tab.is_visible("0 of 5 found")
}

test "wherever the way up is pressed, repeating that within a second changes nothing on the roof" {
  set_time_limit(10m)
  tab = finished(each(false, true))
  (width, height) = each((568, 320), (667, 375), (375, 553), (390, 664), (700, 460))
  tab.resize(width, height)
  for (across, down) in [(0.1, 0.5), (0.35, 0.1), (0.5, 0.9), (0.7, 0.2), (0.9, 0.6)] {
    box = tab.bounding_box(encore)
    (x, y) = (box.x + box.width * across, box.y + box.height * down)
    press_at(tab, Spot { x, y })
    before = tab.screen()

    // A finger never lands on quite the same pixel.
    for (pause, slip) in [(950ms, 0.0), (400ms, 12.0), (950ms, -12.0)] {
      wait(pause)
      press_at(tab, Spot { x: x + slip, y: y + slip })
      expect tab.screen() == before
    }

    wait(1100ms)
    tab.click("Go back inside")
    expect place(tab) == "Floor 4, hall"
  }
}

test "however often the key that went up is repeated, nothing on the roof changes or moves" {
  set_time_limit(5m)
  tab = finished(true)
  tab.resize(480, 280)
  key = each("enter", "space")
  tab.press_in(encore, key)
  before = (tab.screen(), tab.bounding_box(css("h1")))
  for pause in [0ms, 400ms, 1s, 10s] {
    wait(pause)
    tab.key_down(key)
    tab.key_repeat(key)
    tab.key_up(key)
    expect (tab.screen(), tab.bounding_box(css("h1"))) == before
  }
}
