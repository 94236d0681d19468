// The one text in which earlier pages saved all their grids. Everything here exists only for those
// saves. The text is still read, and it loses a grid that's replaced or pushed out, but gains none.
import json { Json }
import ./pad { Pad }
import ./raffle { Choice }
import ./shelf { Kept }

// The grid that was written in longest ago comes first.
pub data OldShelf { kept: List<Kept> = [], last_opened: Choice? = none }
pub OldShelf is Json { is_saved = true }

// Gentle raffles were once 4 × 4. Those are gone, so nothing is lost with their grids.
fn is_obsolete(kept: Kept) -> Bool { kept.choice.grade == :gentle and kept.pad.marks.size == 16 }

// It's none if any part of the text can't be read.
pub fn OldShelf.from_whole(text: Str) -> OldShelf? {
  // A missing list would otherwise be read as an empty one.
  if not text.contains(`"kept"`) { return none }
  var shelf = try json.try_decode<OldShelf>(text)
  shelf.kept.retain(it => not is_obsolete(it))
  if shelf.kept.all(it => it.fits_its_raffle()) { shelf } else { none }
}

// Damaged text may not even be JSON, so this tries each pair of braces for a grid.
pub fn OldShelf.salvaged_from(text: Str) -> OldShelf {
  var kept = List<Kept>(), starts = List<Int>()
  for at, byte in text.bytes {
    if byte == '{' { starts.push(at) }
    if byte != '}' { continue }
    found = json.try_decode<Kept>(text[(starts.pop() else continue)..=at]) else continue
    if found.fits_its_raffle() { kept.push(found) }
  }

  OldShelf { kept, last_opened: last_opened_in(text) }
}

fn last_opened_in(text: Str) -> Choice? {
  rest = try text.cut_text(`"last_opened":`).1
  json.try_decode<Choice>(rest[..=try rest.find('}')])
}

pub fn OldShelf.pad_for(self, choice: Choice) -> Pad? {
  @kept.first_where(it => it.choice == choice)?.pad
}

pub fn OldShelf.only(self, is_wanted: fn(Choice) -> Bool) -> OldShelf {
  OldShelf { kept: @kept.filter(it => is_wanted(it.choice)), last_opened: @last_opened }
}
