// The grids that this tab has written in, but that the browser hasn't yet taken.
import ./pad { Pad }
import ./shelf { Choice, Shelf }

// `replaces` is the grid that was saved for the raffle when this one was written.
data Unsaved { choice: Choice, pad: Pad, replaces: Pad }

// The grid that was written in longest ago comes first.
pub type Backlog { grids: List<Unsaved> = [] }

pub fn Backlog.new() -> Backlog { Backlog {} }

pub fn Backlog.has(self, choice: Choice) -> Bool { @grids.any(it => it.choice == choice) }

pub fn Backlog.note(edit self, saved: Shelf, choice: Choice, pad: Pad) {
  @grids.retain(it => it.choice != choice)
  replaces = saved.pad_for(choice, pad.marks.size)
  if pad != replaces { @grids.push(Unsaved { choice, pad, replaces }) }
}

// If another tab has saved one of these raffles since, its grid is the newer, and ours is dropped.
pub fn Backlog.add_to(edit self, edit saved: Shelf) {
  @grids.retain(it => saved.pad_for(it.choice, it.pad.marks.size) == it.replaces)
  for grid in @grids { saved.put(grid.choice, grid.pad) }
}
