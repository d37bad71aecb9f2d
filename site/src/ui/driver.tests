// Plays a house as a person would, with the keys, watching the plan to see where it has got to.
// It faces east all night, except to open a door, so the house has to start that way.
import json
import math { pi }
import test_tabs { BrowserTab, css, open_tab, wait }
import ../acoustics/routes { Link, Network }
import ../house/architect
import ../house/building { Building }
import ../house/grid { Direction }
import ../house/space
import ../music/player { Player }
import ../play/bookmark { Bookmark, Stance }
import ./blueprint { Sheet }
import ./memory { Memory }

// The stairs are to the left of the start, and 4A is two cells on, to the right.
pub const house = architect.design(12)

// These are the cells of its halls that have each front door beside them.
pub const outside_3a = 21
pub const outside_3e = 27

// Mina is in 4A, a sleeper is in 3A, and the pianist is in 3E.
pub const minas_door = 6
pub const door_of_3a = 15
pub const door_of_3e = 23
const inside_minas_door = 92

pub const encore = "That's all five. Go up to the roof"
pub const stirring = "Someone is stirring. Shut a door"

// A small window and few frames keep the tests quick.
pub fn small_tab(address: Str, width: Int = 800, height: Int = 520) -> BrowserTab {
  tab = open_tab(address)
  tab.resize(width, height)
  tab.set_frame_rate(10)
  tab
}

pub fn enter(building: Building = house, is_power_cut: Bool = false) -> BrowserTab {
  tab = small_tab("/?house={building.number}{if is_power_cut { "&power=cut" } else { "" }}")
  tab.click("Put on headphones and go in")
  wait(200ms)
  tab
}

// A power cut in which the listener faces Mina's door. Opening that disturbs only the sleeper in
// 3A. The other two are in 1E and 2F.
pub const at_minas_door = Bookmark {
  house: 12,
  stance: Stance { cell: 2, x: 9.0, y: 5.0, heading: pi },
  open_doors: Set(),
  visited: [0, 1, 2],
  seconds_searching: 0.0,
  doors_tried: Set(),
  sleepers: [:snoring, :snoring, :snoring],
}

pub const all_but_mina = Bookmark { ..at_minas_door, visited: [0, 279, 168, 213, 259, 1, 2] }

pub const all_five = Bookmark {
  ..all_but_mina,
  visited: all_but_mina.visited + [inside_minas_door],
}

pub fn ordinary(night: Bookmark) -> Bookmark { Bookmark { ..night, sleepers: [] } }

pub const facing_3a = Stance { cell: outside_3a, x: 3.0, y: 5.0, heading: pi }

pub fn store_night(tab: BrowserTab, night: Bookmark) {
  tab.store(
    :local,
    "night",
    `{"went_in":"2020-01-01T00:00:00Z","bookmark":` + json.encode(night) + "}",
  )
}

pub fn kept(tab: BrowserTab) -> Bookmark {
  json.decode<Memory>(tab.stored(:local, "night") else panic("nothing is stored")).bookmark
}

pub fn carry_on_from(night: Bookmark) -> BrowserTab {
  tab = small_tab("/?house={night.house}")
  store_night(tab, night)
  tab.click("Carry on")
  wait(200ms)
  tab
}

pub fn reload_and(tab: BrowserTab, choice: Str) {
  tab.reload()
  tab.click(choice)
  wait(200ms)
}

pub fn hold(tab: BrowserTab, key: Str, time: Duration) {
  tab.key_down(key)
  wait(time)
  tab.key_up(key)
}

// Phones either way up, and two laptops.
pub const windows = [(667, 375), (844, 390), (375, 553), (390, 664), (1366, 625), (1280, 800)]

// In pixels from the window's top left corner.
pub data Spot { x: F64, y: F64 }

pub fn middle_of(tab: BrowserTab, target: Str) -> Spot {
  box = tab.bounding_box(target)
  Spot { x: box.x + box.width / 2.0, y: box.y + box.height / 2.0 }
}

// Presses whatever is there by now.
pub fn press_at(tab: BrowserTab, spot: Spot) {
  page = tab.bounding_box(css("main"))
  tab.point_at(css("main"), spot.x - page.x, spot.y - page.y)
  tab.pointer_down()
  tab.pointer_up()
}

// Whether all of every match is in a window of this size, as the page is now scrolled.
pub fn is_in_sight(tab: BrowserTab, target: Str, width: Int, height: Int) -> Bool {
  tab.bounding_boxes(target).all(box => {
    0.0 <= box.x <= F64(width) - box.width and 0.0 <= box.y <= F64(height) - box.height
  })
}

pub fn scroll_down(tab: BrowserTab, pixels: F64) {
  tab.scroll_by(css("main"), 0.0, pixels)
  wait(200ms)
}

pub fn text_of(tab: BrowserTab, selector: Str) -> Text { tab.texts(css(selector)).join(" | ") }
pub fn listened_for(tab: BrowserTab) -> Text { text_of(tab, "[aria-pressed=true] strong") }
pub fn place(tab: BrowserTab) -> Text { text_of(tab, ".place") }
pub fn warnings(tab: BrowserTab) -> Text { text_of(tab, ".stage .warnings p") }

pub fn number_in(tab: BrowserTab, selector: Str, attribute: Str) -> F64 {
  tab.attribute(css(selector), attribute)?.to_float() else panic("that attribute isn't a number")
}

pub fn you(tab: BrowserTab) -> blueprint.Mark {
  blueprint.Mark { x: number_in(tab, ".you", "cx"), y: number_in(tab, ".you", "cy") }
}

table key_toward(side: Direction) -> Str {
  :north => "a"
  :east  => "w"
  :south => "d"
  :west  => "s"
}

pub fn directions(from: Size, to: Size, building: Building = house) -> List<Direction> {
  var links = List<Link>(), sides = List<Direction>()
  for cell in 0..building.layout.cells.size {
    for side in Direction.all {
      exit = building.layout.exit(cell, side) else continue
      if building.seats.has(cell) { continue }
      links.push(Link { from: cell, to: exit.to, loss: 1 })
      sides.push(side)
    }
  }

  route = Network { size: building.layout.cells.size, links }.best_routes([from], to)[0]
    else panic("there's no way there")
  route.steps.map(step => sides[step])
}

// Walks from one cell until it's inside the room of another, and returns where it stopped.
pub fn walk_to_room(tab: BrowserTab, from: Size, goal: Size, building: Building = house) -> Size {
  var at = from
  for side in directions(from, goal, building: building) {
    if building.share_room(at, goal) { break }
    at = step(tab, at, side, building: building)
  }

  at
}

pub fn find_everyone(tab: BrowserTab) {
  var at: Size = 0
  for player in [Player.drums, :piano, :vibes, :bass, :sax] {
    at = walk_to_room(tab, at, house.seat(player))
  }
}

pub fn use_door(tab: BrowserTab, side: Direction) {
  (there, back) = if side == :north { ("left", "right") } else { ("right", "left") }
  turning = 700ms * (Int(side) - Int(Direction.east)).abs()
  hold(tab, there, turning)
  tab.press("e")
  hold(tab, back, turning)
}

// Walks to the middle of the next cell. If a door is shut, it turns to open that, and turns back.
pub fn step(tab: BrowserTab, from: Size, side: Direction, building: Building = house) -> Size {
  exit = building.layout.exit(from, side) else panic("there's a wall there")
  if exit.door is some(door)
      and tab.count(css(".doorway.open[d='{Sheet.tall.door(building, door)}']")) == 0 {
    use_door(tab, side)
  }

  // Seven frames fall short of the middle and eight go past it, so it takes whichever evens out.
  (now, middle) = (you(tab), Sheet.tall.mark_of(building, from))
  south = now.y - middle.y
  lead = space.Point { x: now.x - middle.x + south * 2.8 / 7.2, y: south }.dot(space.unit(side))
  hold(tab, key_toward(side), if lead > 0.0 { 700ms } else { 800ms })
  exit.to
}
