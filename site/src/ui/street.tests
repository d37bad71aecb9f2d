import test_tabs { BrowserTab, css, open_tab, wait }
import ./driver {
  all_but_mina, enter, is_in_sight, middle_of, ordinary, press_at, reload_and, store_night, text_of,
  windows,
}

with test_tabs

// What the street says of the night that's stored.
fn stored_night(tab: BrowserTab) -> Text {
  tab.reload()
  text_of(tab, ".so-far").cut('.').0
}

test "a link turns the switch on, and the address follows the switch" {
  tab = open_tab("/?house=12&power=cut")
  expect tab.is_checked("Power cut")
  tab.click("Power cut")
  expect tab.address() == "/?house=12"
  tab.visit("/?house=12&power=on")
  expect not tab.is_checked("Power cut")
  tab.click("Power cut")
  expect tab.address() == "/?house=12&power=cut"

  tab.click("Try another house")
  expect tab.address() == "/?house={text_of(tab, ".outdoors text")}&power=cut"
  tab.click("Put on headphones and go in")
  expect stored_night(tab) == "0 of 5 found in a power cut"
}

test "with the switch off, a power cut carries on as one, and starts again as an ordinary night" {
  tab = enter(is_power_cut: true)
  tab.visit("/?house=12")
  tab.click("Carry on")
  expect stored_night(tab) == "0 of 5 found in a power cut"
  tab.click("Start again")
  expect stored_night(tab) == "0 of 5 found on an ordinary night"
}

// The page saved this before there were power cuts. Mina has been found.
const old_night = `{"bookmark":{"house":12,"stance":{"cell":92,"x":8.9,"y":7.08,"heading":1.5707963267948966},"open_doors":[6],"visited":[0,1,2,92],"seconds_searching":3.9,"doors_tried":[6]},"went_in":"2020-01-01T00:00:00Z"}`

test "a night from before power cuts carries on as an ordinary one, and starts again as a cut" {
  tab = open_tab("/?house=12&power=cut")
  tab.store(:local, "night", old_night)
  reload_and(tab, "Carry on")
  expect tab.is_visible("1 of 5 found") and tab.count(css(".meters")) == 5
  expect stored_night(tab) == "1 of 5 found on an ordinary night"
  tab.click("Start again")
  expect stored_night(tab) == "0 of 5 found in a power cut"
}

test "the switch and every way in are wholly on the screen, with nothing scrolled away" {
  set_time_limit(2m)
  tab = open_tab("/?house=12&power=cut")
  (night, controls) = each(("null", 4), (old_night, 5))
  tab.store(:local, "night", night)
  tab.store(:local, "bests", `{"houses":[[12,{"woken":2,"seconds":6000}]]}`)
  expect tab.count(css(".best")) == 1
  for (width, height) in [
    (667, 375), (844, 390), (390, 700), (360, 700), (800, 520), (1024, 660), (1280, 800),
    (1280, 840),
  ] {
    tab.resize(width, height)
    tab.reload()
    expect tab.bounding_box(css(".when")).y >= 0.0
    target = css(".power-cut, .power-cut input, .welcome button")
    expect tab.bounding_boxes(target).size == controls and is_in_sight(tab, target, width, height)
  }
}

const another = "Try another house"

fn expect_another_street(tab: BrowserTab, press: fn()) {
  before = text_of(tab, ".when")
  press()
  expect tab.count(css(".when")) == 1 and text_of(tab, ".when") != before
}

test "leafing through houses by key stays on the street, and Enter still carries on after a load" {
  set_time_limit(2m)
  tab = open_tab("/?house=12")
  tab.resize(1920, 950)
  store_night(tab, ordinary(all_but_mina))
  for (key, pause) in [("enter", 100ms), ("space", 2s)] {
    tab.visit("/?house=12")
    for _ in 0..2 { tab.press("tab") }
    for _ in 0..5 {
      expect_another_street(tab, () => tab.press(key))
      wait(pause)
    }
  }

  for (number, found) in [(12, 4), (9, 0)] {
    tab.visit("/?house={number}")
    tab.press("enter")
    expect tab.is_visible("{found} of 5 found")
  }
}

test "leafing through houses on one spot stays on the street" {
  set_time_limit(2m)
  tab = open_tab("/?house=12")
  store_night(tab, all_but_mina)
  tab.store(:local, "bests", `{"houses":[[12,{"woken":2,"seconds":6000}]]}`)
  for (width, height) in windows {
    tab.resize(width, height)
    tab.visit("/?house=12")
    spot = middle_of(tab, another)
    for _ in 0..4 {
      expect_another_street(tab, () => press_at(tab, spot))
      wait(500ms)
    }
  }

  tab.visit("/?house=12")
  expect stored_night(tab) == "4 of 5 found in a power cut"
}

// Streets differ in their number, their best and their night, and any may follow any other.
test "whatever a street has to say, the way to the next keeps its place and the focus" {
  set_time_limit(5m)
  (width, height) = each((320, 568), (568, 320), (390, 844), (700, 700), (1366, 625), (1920, 950))
  tab = open_tab("/?house=12")
  tab.resize(width, height)
  tab.focus(another)
  tab.scroll_by(css("h1"), 0.0, each(0.0, 2000.0))
  wait(500ms)
  place = tab.bounding_box(another)
  expect is_in_sight(tab, another, width, height)
  for bests in [`{"houses":[[12,{"woken":2,"seconds":6000}]]}`, "null"] {
    for night in [old_night, "null"] {
      tab.store(:local, "bests", bests)
      tab.store(:local, "night", night)
      expect tab.bounding_box(another) == place and tab.is_focused(another)
    }
  }

  store_night(tab, all_but_mina)
  saved = tab.stored(:local, "night")
  spot = middle_of(tab, another)
  for _ in 0..3 {
    expect_another_street(tab, () => press_at(tab, spot))
    expect tab.bounding_box(another) == place and tab.stored(:local, "night") == saved
  }
}
