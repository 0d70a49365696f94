import ./interlock_change { Change, blank_interlock_change }

type SmallCapacity = Int where 1 <= it <= 4
type Step = record(Change) | read_one

test "the ring agrees with a plain list" (capacity: SmallCapacity, steps: List<Step>) {
  var log = ChangeLog(capacity, blank_interlock_change), unread = List<Change>(), has_lost = false
  for step in steps + List.filled(capacity + 2, Step.read_one) {
    match step {
      :record(change) => {
        log.record(change)
        unread.push(change)
        if unread.size > capacity {
          _ = unread.remove(0)
          has_lost = true
        }
      }
      :read_one => if has_lost {
        expect log.take_entry() == :gap
        has_lost = false
      } else if unread.is_empty() {
        expect log.take_entry() is none
      } else {
        expect log.take_entry() == :change(unread.remove(0))
      }
    }
  }
}
