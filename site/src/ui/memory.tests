import test_tabs { BrowserTab, becomes_true, css, open_blank_tab, open_tab, wait }
import ../play/bookmark { Stance }
import ./driver {
  all_but_mina, all_five, at_minas_door, carry_on_from, door_of_3a, encore, enter, hold, house,
  kept, minas_door, outside_3a, place, reload_and, small_tab, text_of, walk_to_room, you,
}

with test_tabs

const fresh = "Put on headphones and go in"

fn with_mina_found() -> BrowserTab {
  tab = enter()
  _ = walk_to_room(tab, 0, house.seat(:drums))
  tab
}

fn ways_in(tab: BrowserTab) -> Text { text_of(tab, ".welcome button:not(.link)") }

// What the plan and the cards show, and the readout for each player.
fn all_that_shows(tab: BrowserTab) -> List<Text?> {
  var shown: List<Text?> = [text_of(tab, ".place, .pin, .legend, .lineup small, aside p")]
  for path in [".beam", ".explored", ".doorway.open", ".plan .low", ".plan .high"] {
    shown.push(tab.attribute(css(path), "d"))
  }

  for number in 1..=5 {
    tab.press("{number}")
    shown.push(text_of(tab, ".readout li"))
    for row in 1..=3 {
      shown.push(tab.attribute(css("li:nth-child({row}) .arrow"), "style"))
    }
  }

  shown
}

fn expect_fresh_night(tab: BrowserTab) {
  expect place(tab) == "Floor 4, hall" and you(tab).text() == "110.0 52.0"
  expect tab.is_visible("0 of 5 found") and tab.count(css(".doorway.open, .pin")) == 0
}

test "after a reload, carrying on gives the same night, and starting again replaces it" {
  set_time_limit(5m)
  tab = with_mina_found()
  hold(tab, "right", 300ms)
  wait(2s)
  before = all_that_shows(tab)
  tab.reload()
  expect text_of(tab, ".so-far")
    == "1 of 5 found on an ordinary night. Put on headphones to go back in."
  expect ways_in(tab) == "Carry on | Start again"
  tab.click("Carry on")
  wait(200ms)
  expect place(tab).starts_with("Apartment 4A") and text_of(tab, ".pin") == "Drums"
  expect all_that_shows(tab) == before and text_of(tab, ".greeting p") == ""

  reload_and(tab, "Start again")
  expect_fresh_night(tab)
  reload_and(tab, "Carry on")
  expect_fresh_night(tab)
}

test "a player who's found or a door that's worked is kept at once" {
  set_time_limit(5m)
  tab = enter()
  hold(tab, "w", 1500ms)
  hold(tab, "d", 200ms)
  for open in [1, 0, 1] {
    tab.press("e")
    reload_and(tab, "Carry on")
    expect tab.count(css(".doorway.open")) == open and kept(tab).doors_tried.size == 1
  }

  tab.key_down("d")
  expect becomes_true(2s, () => tab.is_visible("1 of 5 found"))
  tab.reload()
  expect tab.has_text(css(".so-far"), "1 of 5 found")
}

test "what's kept is never a second behind, and no time passes on the street or while it's closed" {
  set_time_limit(5m)
  tab = enter()
  tab.key_down("right")
  for tenths in 1..=30 {
    wait(100ms)
    expect F64(tenths) / 10.0 - 0.8 < kept(tab).seconds_searching < F64(tenths) / 10.0 + 0.3
  }

  before = kept(tab)
  tab.close()
  wait(1h)
  later = open_tab("/")
  wait(1m)
  later.click("Carry on")
  expect kept(later) == before
  wait(600ms)
  expect 0.0 < kept(later).seconds_searching - before.seconds_searching < 0.6
}

test "looking at another house forgets nothing, and going into it replaces the night" {
  set_time_limit(5m)
  tab = with_mina_found()
  tab.visit("/?house=9")
  expect ways_in(tab) == fresh
  tab.click("Try another house")
  wait(2s)
  for address in ["/", "/?house=1000", "/?house=attic", "/?house=12"] {
    tab.visit(address)
    expect text_of(tab, ".when") == "2 a.m., 12 Cadence Street"
    expect tab.has_text(css(".so-far"), "1 of 5 found") and tab.is_visible("Carry on")
  }

  tab.click("Try another house")
  expect ways_in(tab) == fresh
  tab.visit("/?house=9")
  tab.click(fresh)
  tab.visit("/?house=12")
  expect ways_in(tab) == fresh
}

test "a night is stored under the same keys as ever" {
  tab = carry_on_from(all_five)
  tab.press("e")
  (night, date) = (tab.stored(:local, "night") else "").cut_text(`,"went_in":`)
  expect night
    == `{"bookmark":{"house":12,"stance":{"cell":2,"x":9,"y":5,"heading":-3.141592653589793},"open_doors":[6],"visited":[0,279,168,213,259,1,2,92],"seconds_searching":0,"doors_tried":[],"sleepers":["snoring","snoring","snoring"],"has_set_best":false}`
  expect (date else "").starts_with(`"2027-03-01T09:00:`)
}

const written_by_hand = `{"went_in":"2999-01-01T00:00:00Z","bookmark":{"house":12,"stance":{"cell":0,"x":5,"y":5,"heading":0},"open_doors":[1],"visited":[0],"seconds_searching":7,"doors_tried":[2]}}`

test "nonsense, or a place or a door that the house doesn't have, gets a fresh night" {
  set_time_limit(5m)
  tab = small_tab("/?house=12")
  damages = [
    (written_by_hand, "nonsense"),
    (written_by_hand, "null"),
    (`"x":5`, `"x":-50`),
    (`"cell":0`, `"cell":5000`),
    ("[0]", "[5000]"),
    ("[1]", "[5000]"),
    ("[2]", "[5000]"),
  ]

  for (part, damage) in damages {
    tab.visit("/?house=12")
    tab.store(:local, "night", written_by_hand)
    expect ways_in(tab) == "Carry on | Start again"
    tab.store(:local, "night", written_by_hand.replace(part, damage))
    tab.reload()
    expect ways_in(tab) == fresh
    tab.click(fresh)
    wait(200ms)
    expect_fresh_night(tab)
    expect kept(tab).visited == [0] and kept(tab).open_doors.is_empty()
  }
}

test "if the browser won't store anything, the night is played without a word, and then lost" {
  set_time_limit(5m)
  open_blank_tab().set_storage_full(true)
  tab = with_mina_found()
  wait(1s)
  expect tab.is_visible("1 of 5 found") and not tab.screen().contains("save")
  reload_and(tab, fresh)
  expect_fresh_night(tab)
}

fn second_tab(number: Int, way_in: Str) -> BrowserTab {
  tab = small_tab("/?house={number}")
  tab.click(way_in)
  tab
}

test "a second tab's night is kept while the first only turns, and until a door is worked there" {
  set_time_limit(5m)
  first = carry_on_from(at_minas_door)
  (number, way_in) = each((9, fresh), (12, "Carry on"), (12, "Start again"))
  _ = second_tab(number, way_in)
  facing = kept(first).stance.heading.cos()
  first.key_down("right")
  for _ in 0..15 {
    wait(100ms)
    expect kept(first).house == number and kept(first).stance.heading.cos().is_near(facing, 1e-6)
  }

  expect kept(first).seconds_searching > 0.5 and kept(first).open_doors.is_empty()
  first.press("e")
  always(() => kept(first).house == 12 and kept(first).open_doors.size == 1, () => wait(1s))
}

test "while two tabs both walk, the one that stops last is kept" {
  set_time_limit(5m)
  first = enter()
  second = second_tab(9, fresh)
  (sooner, later, number) = each((first, second, 9), (second, first, 12))
  later.key_down("w")
  hold(sooner, "w", 700ms)
  wait(200ms)
  later.key_up("w")
  always(() => kept(first).house == number, () => wait(1s))
}

fn find_mina_and_reload(tab: BrowserTab) {
  tab.press("e")
  hold(tab, "w", 500ms)
  tab.reload()
}

test "a step in either tab makes its night the one that's kept, but a neighbor's waking doesn't" {
  set_time_limit(5m)
  first = carry_on_from(at_minas_door)
  first.press("e")
  second = second_tab(9, fresh)
  second.hide()
  first.set_frame_rate(8)
  always(() => kept(first).house == 9, () => wait(10s))
  hold(first, "s", 200ms)
  expect kept(first).house == 12 and kept(first).sleepers == [:awake, :snoring, :snoring]
  second.show()
  hold(second, "w", 200ms)
  expect kept(first).house == 9
}

test "a tab is saved again once it's played in, after a second tab has come and gone" {
  set_time_limit(5m)
  first = carry_on_from(all_but_mina)
  second_tab(12, "Carry on").close()
  find_mina_and_reload(first)
  expect first.has_text(css(".so-far"), "5 of 5 found")
}

// What a listener can do in a night, and whether that makes it the one that's kept.
table Act     | is_playing: Bool {
  wait        | false
  come_back   | false
  turn        | false
  look_round  | false
  listen_for  | false
  show_plan   | false
  set_volume  | false
  go_up       | false
  go_back_in  | true
  walk        | true
  side_step   | true
  hold_arrow  | true
  door_key    | true
  door_button | true
}

fn perform(tab: BrowserTab, act: Act) {
  match act {
    :wait => wait(1s)
    :come_back => {
      tab.hide()
      tab.show()
    }
    :turn => hold(tab, "left", 100ms)
    :look_round => tab.drag(css("canvas"), "Turn left")
    :listen_for => tab.press("2")
    :show_plan => {
      tab.click("Show the plan")
      tab.press("escape")
    }
    :set_volume => tab.type("Volume", "40")
    :go_up => tab.press_in(encore, "enter")
    :go_back_in => tab.click("Go back inside")
    :walk => hold(tab, "s", 100ms)
    :side_step => hold(tab, "a", 100ms)
    :hold_arrow => {
      tab.hover("Walk forward")
      tab.pointer_down()
      wait(100ms)
      tab.pointer_up()
    }
    :door_key => tab.press("e")
    :door_button => tab.click(css(".door"))
  }
}

// The other night is written as a frozen tab would find it, by a clock that's since been set back.
test "only going in, walking or working a door replaces another tab's night, and it does at once" {
  set_time_limit(5m)
  tab = carry_on_from(all_five)
  for year, act in Act.all {
    other = written_by_hand.replace("2999", "{3000 + year}")
    tab.store(:local, "night", other, is_heard: false)
    perform(tab, act)
    if not act.is_playing { wait(600ms) }
    expect (act, tab.stored(:local, "night") != other) == (act, act.is_playing)
  }
}

test "of three tabs, the one played last is kept, and those left alone never overwrite it" {
  set_time_limit(5m)

  // Each of them finds a night that's dated later than its own clock says.
  open_blank_tab().store(:local, "night", written_by_hand)
  numbers = [7, 8, 9]
  tabs = numbers.map(number => second_tab(number, fresh))
  for played in [0, 1, 0, 2, 1, 2, 2, 0] {
    hold(tabs[played], "w", 100ms)
    always(() => kept(tabs[0]).house == numbers[played], () => wait(600ms))
  }
}

test "a door that a neighbor shuts on the listener, or a handle that's rattled, replaces nothing" {
  set_time_limit(5m)

  // This is in the hall, with one foot in 3A's open doorway.
  tab = carry_on_from(Bookmark {
    ..at_minas_door,
    stance: Stance { cell: outside_3a, x: 3.0, y: 5.95, heading: 3.0 },
    open_doors: Set<Size>.of([minas_door, door_of_3a]),
    sleepers: [:stirring(7_000_000), :snoring, :snoring],
  })

  before = you(tab)
  tab.store(:local, "night", written_by_hand)
  wait(2s)
  expect you(tab) != before
  tab.click("Locked")
  wait(600ms)
  expect tab.stored(:local, "night") == written_by_hand
}

test "a tab that slept on the street carries on from the newest night" {
  tab = open_tab("/?house=12")
  tab.store(:local, "night", written_by_hand)
  tab.store(:local, "night", written_by_hand.replace("[1]", "[1,2]"), is_heard: false)
  tab.click("Carry on")
  expect tab.count(css(".doorway.open")) == 2
}
