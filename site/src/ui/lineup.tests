import test_tabs { BrowserTab, css, open_tab, wait }
import ../acoustics/hearing
import ../acoustics/transmission { Fabric }
import ../house/architect
import ./driver {
  all_but_mina, at_minas_door, carry_on_from, directions, enter, hold, house, listened_for,
  ordinary, place, reload_and, step, text_of, walk_to_room,
}

with test_tabs

fn arrows(tab: BrowserTab) -> List<Text> {
  [1, 2, 3].map(row => tab.name_of(css(".readout li:nth-child({row}) .arrow")))
}

// The pianist is one floor down, behind the stairwell's wall. On foot that's nine cells, and one of
// those steps is through a closed door.
test "the readout gives each band's way, level and direction" {
  tab = enter()
  tab.press("3")
  expect listened_for(tab) == "Piano"
  expect text_of(tab, ".way")
    == "Lows through a wall | Mids up the stairs from below | Highs up the stairs from below"
  expect text_of(tab, ".level") == "−6.6 dB | −13.4 dB | −13.8 dB"
  expect tab.attribute(css("[aria-pressed=true] i:last-child"), "style") == "width: 77%;"
  expect arrows(tab)[2] == "left"
  expect (tab.attribute(css("li:last-child .arrow"), "style") else "").starts_with("rotate: -")
  hold(tab, "left", 700ms)
  expect arrows(tab)[2] == "ahead"
}

test "lows that dip under the top floor are said to come through the floor, and not the ceiling" {
  set_time_limit(2m)
  tab = enter()
  tab.press("2")
  var at: Size = 0
  for side in directions(0, 9) { at = step(tab, at, side) }
  expect place(tab) == "Floor 4, hall"
  expect text_of(tab, ".way")
    == "Lows through the floor | Mids through a closed door | Highs through a closed door"
}

test "after a change of house, all fifteen lines of the readout are the new house's" {
  tab = open_tab("/?house=12")
  tab.click("Try another house")
  other = architect.design(text_of(tab, ".outdoors text").to_int() else panic("it has no number"))
  tab.click("Put on headphones and go in")
  arrivals = hearing.listen(other, Fabric.of(other.layout), Set(), 0)
  for i, player in Player.all {
    tab.press("{i + 1}")
    theirs = arrivals.filter(it => it.voice == :player(player))
    expect tab.texts(css(".way")) == theirs.map(it => "{it.band.label} {it.way.words}")
    expect tab.texts(css(".level")) == theirs.map(it => "−{it.loss / 10}.{it.loss % 10} dB")
  }
}

test "choosing a player twice goes back to everyone, and holding their key counts once" {
  tab = enter()
  tab.click(css(".lineup button", showing: "Drums"))
  expect tab.count(css(".readout")) == 1
  tab.key_down("2")
  tab.key_repeat("2")
  expect tab.count(css(".readout")) == 0 and tab.count(css("[aria-pressed=true]")) == 0
}

// The drummer is two cells beyond the door of 4A.
test "opening a door makes a player louder, and closing it puts them back" {
  tab = enter()
  tab.press("2")
  hold(tab, "w", 1500ms)
  hold(tab, "d", 200ms)
  expect text_of(tab, ".level") == "−5.9 dB | −8.6 dB | −10.2 dB"
  tab.press("e")
  expect text_of(tab, ".level") == "−3.6 dB | −2.4 dB | −1.8 dB"
  tab.press("e")
  expect text_of(tab, ".level") == "−5.9 dB | −8.6 dB | −10.2 dB"
}

test "finding the player you're following names them, and lets you hear everyone again" {
  tab = enter()
  tab.press("2")
  expect tab.count(css(".plan .route")) == 0
  _ = walk_to_room(tab, 0, house.seat(:drums))
  expect text_of(tab, ".greeting p") == "You found Mina, on the drums"
  expect text_of(tab, ".lineup small") == "Not found | Mina, 4A | Not found | Not found | Not found"
  expect tab.count(css("[aria-pressed=true]")) == 0

  // Following someone else doesn't give their room away, so the route still starts at the drums.
  tab.press("1")
  route = tab.attribute(css(".plan .route.high"), "d") else ""
  expect route.starts_with("M122.0 80.8L") and route.ends_with("L150.8 66.4")
  expect not tab.bounding_box(css(".greeting p")).overlaps(tab.bounding_box(css(".readout")))
  wait(5s)
  expect text_of(tab, ".greeting p") == ""
}

test "Ears only hides the meters and the readout" {
  tab = enter()
  tab.press("1")
  expect tab.count(css(".readout, .meters")) == 6
  tab.click("Ears only")
  expect tab.count(css(".readout, .meters")) == 0
}

test "a power cut has no meters or readout until it's over, and then has them as Ears only says" {
  set_time_limit(2m)
  (is_ears_only, hints) = each((false, 6), (true, 0))
  tab = carry_on_from(all_but_mina)
  if is_ears_only { tab.click("Ears only") }
  tab.press("1")
  expect listened_for(tab) == "Double bass"
  expect tab.count(css(".readout, .meters")) == 0 and tab.is_checked("Ears only") == is_ears_only
  tab.press("e")
  hold(tab, "w", 500ms)
  expect tab.count(css(".readout, .meters")) == hints
}

fn shows_tips(tab: BrowserTab) -> Bool {
  tab.is_visible("Walk with the arrows or WASD, and drag to look round.")
    and tab.is_visible("Choose a player below, or press 1 to 5, to pick out their sound.")
}

test "the tips give way to the readout, and go for the rest of the night once someone is found" {
  set_time_limit(2m)
  tab = carry_on_from(ordinary(at_minas_door))
  expect shows_tips(tab)
  tab.press("3")
  expect tab.count(css(".tips")) == 0 and tab.count(css(".readout")) == 1
  tab.press("3")
  expect shows_tips(tab) and tab.count(css(".readout")) == 0

  tab.press("e")
  hold(tab, "w", 500ms)
  expect tab.is_visible("1 of 5 found") and tab.count(css(".tips")) == 0
  reload_and(tab, "Carry on")
  expect tab.is_visible("1 of 5 found") and tab.count(css(".tips")) == 0
  reload_and(tab, "Start again")
  expect shows_tips(tab)
}
