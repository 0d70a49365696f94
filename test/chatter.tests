// Fault 1, for channels that read apart too late in a spell.

import ./fixtures { expect_everywhere, started_debounced_cell, started_pair }
import ./helpers { Machine, door_states }

// A step for every millisecond from `first` to `last`.
fn each_ms(first: Int, last: Int, signals_at: fn(Int) -> Str) -> List<(Int, Str)> {
  List.filled_by(last - first + 1, index => (first + index, signals_at(first + index)))
}

test "a chattering channel doesn't hide a welded one" {
  welded = each("b", "a")
  chatter =
    each_ms(1000, 9999, ms => if ms == 5000 { "c R" } else if ms % 5 == 0 { "c" } else { welded })
  var pair = started_pair()
  expect pair.play(chatter, 9999) == "1001 awaiting_reset; 1107 discrepancy_fault"
  expect pair.play([(10_000, "c"), (11_000, "c R"), (11_001, "c")], 11_100) == ""
}

test "a spell may last exactly the discrepancy time plus the debounce time" {
  chatter = each_ms(1000, 1106, ms => if ms % 5 == 0 { "c" } else { "b" })
  var pair = started_pair()
  expect pair.play(chatter, 1106) == "1001 awaiting_reset"
  expect pair.play([(1107, "c"), (2000, "c R"), (2001, "c")], 2100) == "2000 permitted"
}

test "flickers add up unless the channels read alike for the debounce time in between" {
  (closed_scans, fault, start) =
    each((6, "", "3000 permitted"), (5, "; 1108 discrepancy_fault", ""))
  chatter = each_ms(1000, 1999, ms => if (ms - 1000) % (4 + closed_scans) < 4 { "b" } else { "c" })
  var pair = started_pair()
  expect pair.play(chatter, 1999) == "1000 awaiting_reset{fault}"
  expect pair.play([(2000, "c"), (3000, "c R"), (3001, "c")], 3100) == start
}

test "a spell is timed on through a step back, and its fault replaces the clock's" {
  var pair = started_pair()
  expect pair.play(each_ms(1000, 1060, ms => if ms % 2 == 0 { "b" } else { "c" }), 1060)
    == "1000 awaiting_reset"

  // It has lasted 60 ms by the step back, which counts as no time.
  expect pair.play(each_ms(0, 60, ms => if ms % 2 == 0 { "b" } else { "c" }), 60)
    == "0 clock_fault; 46 discrepancy_fault"
}

test "a spell is its own door's, and is timed on through scans that don't fit" {
  var cell = started_debounced_cell()
  _ = cell.play([(40, "acc"), (41, "ccc"), (42, "cc"), (145, "acc")], 145)
  expect_everywhere(cell, :scan_mismatch_fault)
  cell.feed(146, "aac")
  expect door_states(cell) == "discrepancy_fault, scan_mismatch_fault, scan_mismatch_fault"
}
