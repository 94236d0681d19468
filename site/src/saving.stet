// Keeps the shelf in the browser's storage, which every tab shares.
import json
import storage
import ./backlog { Backlog }
import ./pad { Pad }
import ./shelf { Choice, Shelf }

pub const key = "raffles"

// The slot writes the shelf, and warns while it can't. It's never read, and never `change`d, since
// after a failed save it takes no notice of other tabs, and won't save over them.
live slot = storage.slot(key, Shelf())
var unsaved = Backlog()

fn stored() -> Shelf {
  json.try_decode<Shelf>(Storage.get(:local, key) else return Shelf()) else Shelf()
}

pub fn last_opened() -> Choice? { stored().last_opened }

// Notes that this raffle is the last opened, and gives its grid.
pub fn open(choice: Choice, size: Size) -> Pad {
  var newest = stored()
  @unsaved.add_to(edit newest)
  newest.last_opened = choice
  store(newest)
  newest.pad_for(choice, size)
}

pub fn save(choice: Choice, pad: Pad) {
  var newest = stored()
  @unsaved.note(newest, choice, pad)
  @unsaved.add_to(edit newest)
  newest.put(choice, pad)

  // The save that failed may have been the one that opened this raffle.
  if @slot.has_failed { newest.last_opened = choice }
  store(newest)
}

fn store(newest: Shelf) {
  @slot.set(newest)
  if not @slot.has_failed { @unsaved = Backlog() }
}

// The raffle's saved grid, unless taking that would lose digits that this tab couldn't save.
pub fn grid_to_follow(choice: Choice, size: Size) -> Pad? {
  if @unsaved.has(choice) { none } else { stored().pad_for(choice, size) }
}
