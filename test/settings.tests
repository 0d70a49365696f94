// The settings' ranges and defaults.

import guard_door {
  DebounceTime, DiscrepancyTime, LogCapacity, LongestPause, LongestPress, SameTimeScans,
}
import ./fixtures { expect_everywhere, started_cell }
import ./helpers { Machine, zone_states }

expect DiscrepancyTime.of(-1us) is none
expect DiscrepancyTime.of(0s) == 0s and DiscrepancyTime.of(30s) == 30s
expect DiscrepancyTime.of(30_001ms) is none and DiscrepancyTime.of(500s) is none
expect SameTimeScans.of(1) == 1 and SameTimeScans.of(1000) == 1000
expect SameTimeScans.of(0) is none and SameTimeScans.of(1001) is none
expect LongestPause.of(1us) == 1us and LongestPause.of(30s) == 30s
expect LongestPause.of(0s) is none and LongestPause.of(30_001ms) is none
expect LongestPress.of(1us) == 1us and LongestPress.of(30s) == 30s
expect LongestPress.of(0s) is none and LongestPress.of(30_001ms) is none
expect DebounceTime.of(0s) == 0s and DebounceTime.of(50ms) == 50ms
expect DebounceTime.of(each(-1ms, -1us, 50ms + 1us, 51ms)) is none
expect LogCapacity.of(0) is none

test "a cell has an interlock's default limits" {
  var cell = started_cell()
  for _ in 2..=20 { cell.feed(30, "ccc") }
  for ms in 1030..=6030 by 1000 { cell.feed(ms, "ccc R-") }
  expect zone_states(cell) == "permitted, permitted"
  cell.feed(6031, "ccc R-")
  expect zone_states(cell) == "reset_held, permitted"
  for _ in 2..=21 { cell.feed(6031, "ccc") }
  expect_everywhere(cell, :clock_stopped_fault)
}
