// The grids that are kept in the browser, so that a raffle can be left and come back to.
import json { Json }
import ./pad { Pad }
import ./puzzle { Grade }
import ./setter { Seed }

// A seed and a grade are all it takes to draw a raffle again.
pub data Choice { seed: Seed, grade: Grade }

data Kept { choice: Choice, pad: Pad }

const most_kept = 100

// The grid that was written in longest ago comes first.
pub type Shelf { kept: List<Kept> = [], pub last_opened: Choice? = none }
pub Shelf is Json

pub fn Shelf.new() -> Shelf { Shelf {} }

// A grid of the wrong size isn't this raffle's, whatever its label says.
pub fn Shelf.pad_for(self, choice: Choice, size: Size) -> Pad {
  claim result.marks.size == size

  @kept.first_where(it => it.choice == choice and it.pad.marks.size == size)?.pad
    else Pad.blank(size)
}

pub fn Shelf.put(edit self, choice: Choice, pad: Pad) {
  @kept.retain(it => it.choice != choice)
  if not pad.is_blank() { @kept.push(Kept { choice, pad }) }
  if @kept.size > most_kept { @kept.remove(0) }
}
