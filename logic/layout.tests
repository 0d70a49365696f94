fn is_accepted(doors: Int, zones: [List<Int>]) -> Bool {
  ValidLayout.of(Layout { discrepancy_times: List.filled(doors, 100ms), zones }) is not none
}

// Whether a cell is accepted in which every door guards every zone.
fn is_size_accepted(doors: Int, zones: Int) -> Bool {
  is_accepted(doors, List.filled(zones, List.filled_by(doors, index => index + 1)))
}

test "a cell has 1 to 16 doors and 1 to 8 zones" {
  expect is_size_accepted(doors: each(1, 16), zones: each(1, 8))
  expect not is_size_accepted(doors: each(0, 17), zones: 1)
  expect not is_size_accepted(doors: 1, zones: each(0, 9))
  expect not is_size_accepted(doors: 0, zones: 0)
}

test "each door's discrepancy time is from 0 to 30 s" {
  (time, is_in_range) = each((-1us, false), (0s, true), (30s, true), (30_001ms, false))
  var layout = Layout { discrepancy_times: [100ms, 100ms, 100ms], zones: [[1, 2, 3]] }
  layout.discrepancy_times[each(0..3)] = time
  expect (ValidLayout.of(layout) is not none) == is_in_range
}

// Zones may share doors, and list them in any order.
expect is_accepted(3, [[1, 2], [2, 3]]) and is_accepted(3, [[3, 1, 2], [2]])

// A door in no zone, a zone with no door, a repeated door, and unknown doors.
expect not is_accepted(3, [[1, 2]]) and not is_accepted(3, [[2], [3]])
expect not is_accepted(3, [[1, 2, 3], []])
expect not is_accepted(3, [[1, 2, 2, 3]]) and not is_accepted(3, [[1, 2, 3], [1, 2, 1]])
expect not is_accepted(3, [[0, 1, 2, 3]]) and not is_accepted(3, [[1, 2, 3, 4]])
