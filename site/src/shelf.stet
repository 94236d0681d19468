// The grids that are kept in the browser, so that a raffle can be left and come back to.
import json { Json }
import ./pad { Pad }
import ./raffle { Choice }
import ./setter

pub data Kept { choice: Choice, pad: Pad }
Kept is Json { is_saved = true }

// Gentle raffles were once 4 × 4. Those are gone, so nothing is lost with their grids.
fn Kept.is_obsolete(self) -> Bool { @choice.grade == :gentle and @pad.marks.size == 16 }

pub fn Kept.fits_its_raffle(self) -> Bool {
  @pad.marks.size == setter.grid_size(@choice.grade)
    and @pad.strikes.value.tickets().all(ticket => ticket < setter.ticket_count(@choice.grade))
}

pub const most_kept = 100

// The grid that was written in longest ago comes first.
pub type Shelf { kept: List<Kept> = [], pub last_opened: Choice? = none }
pub Shelf is Json { is_saved = true }

pub fn Shelf.new() -> Shelf { Shelf {} }

// It's none if any part of the text can't be read.
pub fn Shelf.from_whole(text: Str) -> Shelf? {
  // A missing list would otherwise be read as an empty one.
  if not text.contains(`"kept"`) { return none }
  var shelf = try json.try_decode<Shelf>(text)
  shelf.kept.retain(it => not it.is_obsolete())
  if shelf.kept.all(it => it.fits_its_raffle()) { shelf } else { none }
}

// Damaged text may not even be JSON, so this tries each pair of braces for a record.
pub fn Shelf.salvaged_from(text: Str) -> Shelf {
  var kept = List<Kept>(), starts = List<Int>()
  for at, byte in text.bytes {
    if byte == '{' { starts.push(at) }
    if byte != '}' { continue }
    record = json.try_decode<Kept>(text[(starts.pop() else continue)..=at]) else continue
    if record.fits_its_raffle() { kept.push(record) }
  }

  Shelf { kept, last_opened: last_opened_in(text) }
}

fn last_opened_in(text: Str) -> Choice? {
  rest = try text.cut_text(`"last_opened":`).1
  json.try_decode<Choice>(rest[..=try rest.find('}')])
}

pub fn Shelf.has(self, choice: Choice) -> Bool { @kept.any(it => it.choice == choice) }

pub fn Shelf.saved_pad(self, choice: Choice) -> Pad? {
  @kept.first_where(it => it.choice == choice)?.pad
}

pub fn Shelf.retain(edit self, is_wanted: fn(Choice) -> Bool) {
  @kept.retain(it => is_wanted(it.choice))
}

// A grid of the wrong size isn't this raffle's, whatever its label says.
pub fn Shelf.pad_for(self, choice: Choice, size: Size) -> Pad {
  claim result.marks.size == size

  @kept.first_where(it => it.choice == choice and it.pad.marks.size == size)?.pad
    else Pad.blank(size)
}

pub fn Shelf.put(edit self, choice: Choice, pad: Pad) {
  // No other raffle's grid is lost, but for the oldest on a full shelf.
  claim if old @kept.size <= most_kept {
    every at, other in old @kept {
      other.choice == choice or @kept.has(other) or (at == 0 and old @kept.size == most_kept)
    }
  }

  @kept.retain(it => it.choice != choice)
  if not pad.is_blank() { @kept.push(Kept { choice, pad }) }
  if @kept.size > most_kept { @kept.remove(0) }
}
