// The hundred grids that count as saved, so that a raffle can be left and come back to.
import json { Json }
import ./pad { Pad }
import ./raffle { Choice }
import ./setter { grid_size, ticket_count }

// A grid as it's saved, with the raffle that it belongs to.
pub data Kept { choice: Choice, pad: Pad }
Kept is Json { is_saved = true }

pub fn Kept.fits_its_raffle(self) -> Bool {
  @pad.marks.size == grid_size and @pad.strikes.value.tickets().all(ticket => ticket < ticket_count)
}

pub const most_kept = 100

// The grid that was written in longest ago comes first.
pub type Shelf { kept: List<Kept> }
  claim every it in @kept { it.pad.marks.size == grid_size }

pub fn Shelf.new(take kept: List<Kept>) -> Shelf {
  proved require every it in kept { it.pad.marks.size == grid_size }

  Shelf { kept }
}

pub fn Shelf.has(self, choice: Choice) -> Bool { @kept.any(it => it.choice == choice) }

pub fn Shelf.pad_for(self, choice: Choice) -> Pad {
  claim result.marks.size == grid_size

  @kept.first_where(it => it.choice == choice)?.pad else Pad.blank(grid_size)
}

pub fn Shelf.put(edit self, choice: Choice, pad: Pad) {
  proved require pad.marks.size == grid_size

  // No other raffle's grid is lost, but for the oldest on a full shelf.
  claim if old @kept.size <= most_kept {
    every at, other in old @kept {
      other.choice == choice or @kept.has(other) or (at == 0 and old @kept.size == most_kept)
    }
  }

  @kept.retain(it => it.choice != choice)
  if not pad.is_blank() { @kept.push(Kept { choice, pad }) }
  if @kept.size > most_kept { @kept.remove(0) }
}
