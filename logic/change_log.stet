// The commissioning log: a queue of state changes whose memory is all set aside at the start.

// A kind of change that a log can hold, and how it's printed there.
pub trait Logged: Plain { line(self) -> Text uses nothing }

// A `gap` stands where unread changes were overwritten, so that a reader can't overlook the loss.
pub type Entry<C> = change(C) | gap

Entry<C: Logged> is Shown {
  fn text(self) -> Text {
    if self is :change(change) { change.line() } else { "(older changes were overwritten)" }
  }
}

// How many unread changes a log can hold.
pub type LogCapacity = Size where it >= 1

// What a log holds, without the ring. The claims say what each call does in these terms.
pub spec data Contents<C: Plain> { capacity: Int, unread: List<C> = [], has_gap: Bool = false }

// A new change goes last. The oldest is lost only if there's no room, and that leaves a gap.
pub spec fn Contents.after_record(self, change: C) -> Contents<C> {
  all = @unread + [change]
  if all.size <= @capacity {
    Contents { ..self, unread: all }
  } else {
    Contents { ..self, unread: all[1..], has_gap: true }
  }
}

// A reader is told of a gap first, and then gets the changes from the oldest on.
pub spec fn Contents.next_entry(self) -> Entry<C>? {
  if @has_gap { :gap } else { :change(try @unread.first()) }
}

// Reading an entry removes it, and nothing else.
pub spec fn Contents.after_take(self) -> Contents<C> {
  if @has_gap or @unread.is_empty() {
    Contents { ..self, has_gap: false }
  } else {
    Contents { ..self, unread: @unread[1..] }
  }
}

// A ring, whose unread changes are the `count` slots from `oldest` on.
pub type ChangeLog<C: Plain> {
  slots: List<C>,
  oldest: Size = 0,
  count: Size = 0,
  has_gap: Bool = false,
} where oldest < slots.size and count <= slots.size

pub spec fn ChangeLog.contents(self) -> Contents<C> {
  in_order = @slots[@oldest..] + @slots[..@oldest]
  Contents { capacity: @slots.size, unread: in_order[..@count], has_gap: @has_gap }
}

// `blank` fills the slots that haven't been written yet, which are never read.
pub fn ChangeLog.new(capacity: LogCapacity, blank: C) -> ChangeLog<C> {
  claim result.contents() == Contents<C> { capacity }

  ChangeLog { slots: List.filled(capacity, blank) }
}

// A full log gives up its oldest change, since a scan mustn't wait or fail for the log's sake.
pub fn ChangeLog.record(edit self, change: C) {
  claim @contents() == (old self).contents().after_record(change)

  if @count == @slots.size {
    @drop_oldest()
    @has_gap = true
  }

  @slots[@slot_of(@count)] = change
  @count += 1
}

// Removes and returns the oldest entry.
pub fn ChangeLog.take_entry(edit self) -> Entry<C>? {
  claim result == (old self).contents().next_entry()
  claim @contents() == (old self).contents().after_take()

  if replace(edit @has_gap, false) { return :gap }
  if @count == 0 { return none }
  change = @slots[@oldest]
  @drop_oldest()
  :change(change)
}

fn ChangeLog.drop_oldest(edit self) {
  require @count > 0

  @oldest = @slot_of(1)
  @count -= 1
}

// The slot that's `offset` places after the oldest.
fn ChangeLog.slot_of(self, offset: Size) -> Size {
  require offset <= @slots.size
  claim result < @slots.size

  slot = @oldest + offset
  if slot < @slots.size { slot } else { slot - @slots.size }
}
