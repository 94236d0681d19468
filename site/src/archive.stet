// What the browser's storage holds, as far as this tab has heard.
//
// A busy tab doesn't hear of the others' saves, and storage has no lock. So each save of a grid is
// a new record under a new key, and a tab removes only records that it has read. However far behind
// it is, it can't touch one that has been saved since.
import json
import ./keys
import ./old_shelf { OldShelf }
import ./pad { Pad }
import ./raffle { Choice }
import ./setter { grid_size }
import ./shelf { Kept, Shelf, most_kept }

// Of two records, the later has the larger stamp. A blank grid's says that its raffle was cleared.
pub data Record { choice: Choice, pad: Pad, stamp: Int }

pub fn Record.key(self) -> Text {
  "{keys.record_prefix}{@choice.grade.name}/{@choice.seed}/{@stamp}"
}

pub fn Record.text(self) -> Text { json.encode(Kept { choice: @choice, pad: @pad }) }

fn Record.read(key: Str, text: Str) -> Record? {
  kept = try json.try_decode<Kept>(text)
  stamp = try (try key.cut_last('/').1).parse_digits(10)
  record = Record { choice: kept.choice, pad: kept.pad, stamp }
  if kept.fits_its_raffle() and record.key() == key { record } else { none }
}

// A stamp starts as the time, which orders the saves that tabs haven't heard of. But the clock may
// have been set back, so this raises it past that of a save which is known to be earlier.
pub fn Record.stamp_after(edit self, earlier: read Record?) {
  @stamp = max(@stamp, (earlier?.stamp else 0) + 1)
}

fn Record.replaces(self, other: Record) -> Bool { @choice == other.choice and @stamp > other.stamp }

pub type Archive {
  // What can be read of an earlier page's shelf. Its grids are older than any record.
  pub readonly old_shelf: OldShelf = OldShelf {},
  // The oldest comes first.
  records: List<Record> = [],
  // The texts that couldn't all be read, by their keys.
  pub readonly damaged: Map<Text, Text> = Map(),
}
  // A grid of the wrong size counts as damage, so nothing that uses these has to check again.
  claim every it in @old_shelf.kept { it.pad.marks.size == grid_size }
  claim every record in @records { record.pad.marks.size == grid_size }

pub fn Archive.new(stored: Map<Text, Text>) -> Archive {
  var archive = Archive {}
  for key, text in stored {
    if key == keys.old_shelf {
      archive.old_shelf = OldShelf.from_whole(text) else {
        archive.damaged[key] = text
        OldShelf.salvaged_from(text)
      }
    } else if key.starts_with(keys.record_prefix) {
      if Record.read(key, text) is some(record) {
        archive.records.push(record)
      } else {
        archive.damaged[key] = text
      }
    }
  }

  archive.records.sort_by(record => record.stamp)
  archive
}

// A raffle's latest save, even if it has been pushed off the shelf.
pub fn Archive.newest(self, choice: Choice) -> Record? {
  @records.last_where(it => it.choice == choice)
    else Record { choice, pad: try @old_shelf.pad_for(choice), stamp: 0 }
}

// The latest save of any raffle.
pub fn Archive.latest(self) -> read Record? { @records.last() }

// The records to remove once this one is saved.
pub fn Archive.replaced_by(self, record: Record) -> List<Record> {
  // A save removes no other raffle's record, and no later one of its own.
  claim every other in result { other.choice == record.choice and other.stamp < record.stamp }

  @records.filter(other => record.replaces(other))
}

fn Archive.is_replaced(self, record: Record) -> Bool { @records.any(it => it.replaces(record)) }

fn Archive.has_record_of(self, choice: Choice) -> Bool { @records.any(it => it.choice == choice) }

// The grids that count as saved. Storage may still hold one that has been pushed out.
pub fn Archive.shelf(self) -> Shelf {
  var shelf = Shelf(@old_shelf.kept.filter(it => not @has_record_of(it.choice)))
  for record in @records {
    if not @is_replaced(record) { shelf.put(record.choice, record.pad) }
  }

  shelf
}

// Gives the old shelf without the grids that have been replaced or pushed out, and the records that
// can go. The latest blank ones stay, for tabs that have yet to hear of them.
pub fn Archive.sorted_out(self) -> (OldShelf, List<Record>) {
  shelf = @shelf()
  old_shelf = @old_shelf.only(choice => shelf.has(choice) and not @has_record_of(choice))
  blanks = @records.filter(it => it.pad.is_blank() and not @is_replaced(it))
  leftovers =
    @records.filter(it => @is_replaced(it) or not (shelf.has(it.choice) or it.pad.is_blank()))
  (old_shelf, leftovers + blanks[..max(0, blanks.size - most_kept)])
}
