// The grids that this tab has written in, but that the browser hasn't yet taken.
import ./archive { Archive, Record }
import ./pad { Pad }
import ./raffle { Choice }

// `replaces` is the grid that was saved for the raffle when this one was written.
data Unsaved { record: Record, replaces: Pad }

// The grid that was written in longest ago comes first.
pub type Backlog { grids: List<Unsaved> = [] }

pub fn Backlog.new() -> Backlog { Backlog {} }

pub fn Backlog.is_empty(self) -> Bool { @grids.is_empty() }

pub fn Backlog.has_a_clear(self) -> Bool { @grids.any(it => it.record.pad.is_blank()) }

pub fn Backlog.records(self) -> List<Record> { @grids.map(it => copy it.record) }

pub fn Backlog.pad_for(self, choice: Choice) -> Pad? {
  @grids.first_where(it => it.record.choice == choice)?.record.pad
}

pub fn Backlog.has_changes_to(self, choice: Choice) -> Bool {
  @grids.any(it => it.record.choice == choice and it.record.pad != it.replaces)
}

pub fn Backlog.forget(edit self, choice: Choice) { @grids.retain(it => it.record.choice != choice) }

pub fn Backlog.note(edit self, saved: Archive, choice: Choice, pad: Pad, now: Moment) {
  var record = Record { choice, pad, stamp: now.ms() }
  record.stamp_after(saved.latest())
  record.stamp_after(@grids.last()?.record)
  replaces = saved.newest(choice)?.pad else Pad.blank(pad.marks.size)
  @forget(choice)
  @grids.push(Unsaved { record, replaces })
}

// If another tab has changed one of these raffles since, its grid is the newer, and ours is
// dropped. If it has only saved the same grid again, ours stays ahead of that.
pub fn Backlog.give_way_to(edit self, saved: Archive) {
  @grids.retain(it => saved.newest(it.record.choice) is not some(other) or other.pad == it.replaces)
  for edit grid in @grids { grid.record.stamp_after(saved.newest(grid.record.choice)) }
}
