import test_tabs { css }
import ../house/architect
import ./driver { enter, house, place, text_of, walk_to_room, you }

with test_tabs

// The plan puts a point at 66 + 11.6 x - 2.8 y across and 478 + 7.2 y down, less 154 for each
// floor.
test "the plan marks the listener, and each player only once they've been found" {
  tab = enter()
  expect you(tab).text() == "110.0 52.0" and text_of(tab, ".floor.current") == "4"
  expect (tab.attribute(css(".beam"), "d") else "").contains("L144.8 52.0L")
  expect tab.count(css(".pin")) == 0 and tab.is_visible("0 of 5 found")

  // The pianist is at 7 m east and 1 m south, on the third floor.
  _ = walk_to_room(tab, 0, house.seat(:piano))
  expect place(tab) == "Apartment 3E, parlor" and text_of(tab, ".floor.current") == "3"
  expect text_of(tab, ".pin") == "Piano" and tab.is_visible("1 of 5 found")
  expect tab.attribute(css(".pin"), "transform") == "translate(144.4 177.2)"

  // The one door that was opened is from 6.5 to 7.5 m east, and 4 m south.
  expect tab.attribute(css(".doorway.open"), "d") == "M141.8 198.8L130.2 198.8"
}

// In 430 they're side by side, and in 920 the drummer is just north of the saxophonist.
test "two players who share a wall each have a mark and a name that can be seen" {
  set_time_limit(5m)
  (number, neighbor) = each((430, Player.bass), (920, Player.sax))
  building = architect.design(number)
  tab = enter(building: building)
  at = walk_to_room(tab, 0, building.seat(:drums), building: building)
  _ = walk_to_room(tab, at, building.seat(neighbor), building: building)

  boxes = tab.bounding_boxes(css(".pin text, .pin circle:not(.halo)"))
  expect boxes.size == 4
  for i, box in boxes { expect not boxes[..i].any(other => other.overlaps(box)) }
}
