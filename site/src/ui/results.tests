import test_tabs { BrowserTab, css, open_tab, wait }
import ../neighbors/slumber { Sleep }
import ../play/bookmark { Bookmark }
import ./driver {
  all_but_mina, all_five, carry_on_from, door_of_3a, encore, enter, facing_3a, find_everyone, hold,
  minas_door, ordinary, place, reload_and, text_of,
}

with test_tabs

// Mina is half a second away.
fn nearly_done(seconds: F64, woken: Int) -> Bookmark {
  sleepers = List.filled_by(3, i => if i < woken { Sleep.awake } else { Sleep.snoring })
  Bookmark { ..all_but_mina, seconds_searching: seconds, sleepers }
}

fn finish(tab: BrowserTab) {
  tab.press("e")
  hold(tab, "w", 500ms)
  tab.click(encore)
}

// What the roof says, after its first sentence.
fn verdict(tab: BrowserTab) -> Text { tab.texts(css(".ending p"))[1..].join(" ") }

fn verdict_on(night: Bookmark) -> Text {
  tab = carry_on_from(night)
  finish(tab)
  said = verdict(tab)
  tab.close()
  said
}

// The last two players are close together, so 1E is disturbed for under eight seconds.
test "a whole power cut with the doors left open wakes 3A and 2F, and can still be finished" {
  set_time_limit(10m)
  tab = enter(is_power_cut: true)
  find_everyone(tab)
  tab.click(encore)
  expect tab.texts(css(".ending p")) == [
    "You found the band at 12 Cadence Street in 0:42, and opened 6 doors.",
    "It was a power cut, with 2 neighbors woken.",
    "A new best for this house: 0:42 with 2 neighbors woken.",
  ]
}

test "a house's best has the fewest woken, and then the fewest whole seconds, and a tie isn't new" {
  set_time_limit(5m)
  best = "Best power cut here: 3:00 with nobody woken."
  expect verdict_on(nearly_done(90.0, 1))
    == "It was a power cut, with 1 neighbor woken. A new best for this house: 1:30 with 1 neighbor woken."
  expect verdict_on(nearly_done(180.3, 0))
    == "It was a power cut, with nobody woken. A new best for this house: 3:00 with nobody woken."
  expect verdict_on(nearly_done(180.0, 0)) == "It was a power cut, with nobody woken. {best}"
  expect verdict_on(nearly_done(60.0, 2)) == "It was a power cut, with 2 neighbors woken. {best}"
  expect verdict_on(ordinary(nearly_done(44.0, 0))) == ""

  tab = open_tab("/?house=9")
  tab.click("Put on headphones and go in")
  tab.reload()
  expect tab.count(css(".best")) == 0
  tab.click("Start again")
  tab.visit("/?house=12")
  expect text_of(tab, ".best") == best
}

test "a best counts before the roof, is still new after a reload, and the next house is dark too" {
  set_time_limit(5m)
  tab = carry_on_from(nearly_done(90.0, 0))
  tab.press("e")
  hold(tab, "w", 500ms)
  tab.reload()
  expect text_of(tab, ".best") == "Best power cut here: 1:30 with nobody woken."
  tab.click("Carry on")
  tab.click(encore)
  expect text_of(tab, ".best") == "A new best for this house: 1:30 with nobody woken."

  tab.click("Try another house")
  wait(200ms)
  expect tab.address().ends_with("&power=cut") and tab.count(css(".meters, .bed")) == 0
  tab.reload()
  expect tab.has_text(css(".so-far"), "0 of 5 found in a power cut")
}

test "after an ordinary night, the next house's is ordinary too, even if the switch was on" {
  set_time_limit(5m)
  tab = carry_on_from(ordinary(all_but_mina))
  tab.visit("/?house=12&power=cut")
  reload_and(tab, "Carry on")
  finish(tab)
  tab.click("Try another house")
  expect not tab.address().contains("power") and tab.count(css(".meters")) == 5
}

test "with the power back, neither an open door nor a visitor adds to those woken" {
  set_time_limit(5m)
  tab = carry_on_from(Bookmark {
    ..all_five,
    stance: facing_3a,
    open_doors: Set<Size>.of([minas_door, door_of_3a]),
  })

  hold(tab, "w", 500ms)
  expect place(tab) == "Apartment 3A, parlor"
  wait(9s)
  tab.click(encore)
  expect verdict(tab) == "It was a power cut, with nobody woken."
}

test "two tabs that finish together keep the better, and one that was set meanwhile elsewhere" {
  set_time_limit(5m)
  older = carry_on_from(nearly_done(60.0, 0))
  newer = carry_on_from(nearly_done(90.0, 0))
  newer.store(:local, "bests", `{"houses":[[9,{"woken":1,"seconds":75}]]}`, is_heard: false)
  for tab in [newer, older] {
    tab.press("e")
    tab.key_down("w")
    wait(100ms)
  }

  wait(500ms)
  for tab in [newer, older] { tab.click(encore) }
  expect text_of(older, ".best") == "A new best for this house: 1:00 with nobody woken."
  expect text_of(newer, ".best") == "Best power cut here: 1:00 with nobody woken."
  newer.visit("/?house=9")
  expect text_of(newer, ".best") == "Best power cut here: 1:15 with 1 neighbor woken."
}

test "an unreadable night loses no bests, and unreadable bests lose no night" {
  set_time_limit(5m)
  tab = carry_on_from(nearly_done(90.0, 0))
  tab.store(:local, "bests", each("nonsense", `{"houses":[[12,{"woken":-1,"seconds":5}]]}`))
  tab.reload()
  expect tab.count(css(".best")) == 0
  reload_and(tab, "Carry on")
  finish(tab)
  tab.reload()
  tab.store(:local, "night", "nonsense")
  reload_and(tab, "Put on headphones and go in")
  tab.reload()
  expect text_of(tab, ".best") == "Best power cut here: 1:30 with nobody woken."
}

test "if the browser won't store a best, the roof shows it all the same" {
  set_time_limit(5m)
  tab = carry_on_from(nearly_done(90.0, 0))
  tab.set_storage_full(true)
  finish(tab)
  expect tab.has_text(css(".best"), "A new best") and not tab.screen().contains("save")
}
