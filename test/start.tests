// The start sequence, and the stop when a channel opens.

import guard_door { Cell, Interlock, Layout }
import ./fixtures {
  faulted_interlock, permitted, started_cell, started_interlock, stopped, three_doors,
}
import ./helpers { Machine, door_states, zone_states }

test "opening, closing and pressing reset permits motion" {
  var interlock = Interlock(100ms)
  expect interlock.feed(0, "o") == stopped and interlock.state() == :door_open
  expect interlock.feed(10, each("a", "b")) == stopped and interlock.state() == :closing
  expect interlock.feed(110, "c") == stopped and interlock.state() == :awaiting_reset
  expect interlock.feed(120, "c R") == permitted
  expect interlock.feed(130, "c") == permitted
}

test "a door that's closed at power-up has to be opened first" {
  var interlock = Interlock(100ms)
  expect interlock.feed(0, "c") == stopped
  expect interlock.feed(10, "c R") == stopped and interlock.state() == :awaiting_open
}

test "either channel opening withdraws the permit in that scan" {
  var interlock = started_interlock()
  expect interlock.feed(30, each("o", "a", "b", "o R", "a R", "b R")) == stopped
}

test "channels that open one at a time, and never together, don't allow a restart" {
  var interlock = started_interlock()
  for index, signals in ["a", "c", "c R", "b", "c", "c R", "a", "b", "c", "c R"] {
    expect interlock.feed(30 + index, signals) == stopped
  }
}

test "there's a permit only while motion is permitted" {
  expect Interlock(100ms).permit() is none and faulted_interlock().permit() is none
  var interlock = started_interlock()
  expect interlock.permit() is not none
  _ = interlock.feed(30, each("o", "a", "b"))
  expect interlock.permit() is none
}

test "a zone starts once each of its doors has opened and closed, and its button is pressed" {
  var cell = Cell(three_doors)
  cell.feed(0, "coc")
  expect zone_states(cell) == "awaiting_open at 1, awaiting_open at 3"
  cell.feed(10, "ooc")
  expect zone_states(cell) == "door_open at 1, awaiting_open at 3"
  cell.feed(20, "acc")
  expect zone_states(cell) == "closing at 1, awaiting_open at 3"
  expect door_states(cell) == "closing, door_closed, awaiting_open"
  cell.feed(30, "ccc")
  expect zone_states(cell) == "awaiting_reset, awaiting_open at 3"
  cell.feed(40, "ccc RR")
  expect zone_states(cell) == "permitted, awaiting_open at 3"
  cell.feed(50, "cco")
  expect zone_states(cell) == "permitted, door_open at 3"
  cell.feed(60, "ccc")
  expect zone_states(cell) == "permitted, awaiting_reset"
  cell.feed(70, "ccc -R")
  expect zone_states(cell) == "permitted, permitted"
}

test "a door stops only the zones that it guards, and only a zone's own button starts it" {
  var cell = started_cell()
  cell.feed(40, "occ")
  expect zone_states(cell) == "door_open at 1, permitted"
  cell.feed(50, "ccc")
  expect zone_states(cell) == "awaiting_reset, permitted"
  cell.feed(60, "ccc -R")
  expect zone_states(cell) == "awaiting_reset, permitted"
  cell.feed(70, "ccc R-")
  expect zone_states(cell) == "permitted, permitted"
}

test "a zone names its lowest-numbered door, in whatever order they were listed" {
  var cell = Cell(Layout { ..three_doors, zones: [[3, 2, 1]] })
  expect zone_states(cell) == "awaiting_open at 1"
  cell.feed(0, "ooo")
  cell.feed(10, "aoo")
  expect zone_states(cell) == "door_open at 2"
}

test "an unknown door or zone has no state or permit" {
  cell = started_cell()
  zone = each(Int.min_value(), 0, 3, 9, Int.max_value())
  expect cell.zone_state(zone) is none and cell.permit(zone) is none
  expect cell.door_state(each(Int.min_value(), 0, 4, 17, Int.max_value())) is none
}
