// Which doors and zones a cell has.

import ./settings { DiscrepancyTime }

pub const most_doors = 16
pub const most_zones = 8

// Doors and zones are numbered from 1, in the order of these lists.
pub data Layout {
  // Each door's discrepancy time.
  discrepancy_times: List<Duration>,
  // For each zone, the numbers of the doors that guard it.
  zones: List<List<Int>>,
}

pub type ValidLayout = Layout where it.has_valid_doors() and it.has_valid_zones()

fn Layout.has_valid_doors(self) -> Bool {
  1 <= @discrepancy_times.size <= most_doors
    and @discrepancy_times.all(time => DiscrepancyTime.of(time) is not none)
    and every door in 1..=@discrepancy_times.size { @zones.any(zone => zone.has(door)) }
}

fn Layout.has_valid_zones(self) -> Bool {
  1 <= @zones.size <= most_zones and @zones.all(zone => @is_valid_zone(zone))
}

fn Layout.is_valid_zone(self, doors: [Int]) -> Bool {
  not doors.is_empty()
    and doors.all(door => 1 <= door <= @discrepancy_times.size)
    and doors.all(door => doors.count(other => other == door) == 1)
}
