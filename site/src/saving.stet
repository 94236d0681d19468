// Keeps the grids in the browser's storage, which every tab shares.
import json
import storage
import ./archive { Archive, Record }
import ./backlog { Backlog }
import ./keys
import ./mending { mend }
import ./pad { Pad }
import ./raffle { Choice }
import ./warning

var unsaved = Backlog()

// The latest save that this tab knows of the open raffle, which an earlier one mustn't replace.
var shown_stamp = 0

fn stored() -> Archive {
  var texts = Map<Text, Text>()
  for key in Storage.keys(:local) {
    if key.starts_with(keys.prefix) { texts[key] = Storage.get(:local, key) else continue }
  }

  Archive(texts)
}

pub fn last_opened() -> Choice? {
  json.try_decode<Choice>(Storage.get(:local, keys.last_opened) else "")
    else stored().old_shelf.last_opened
}

// Notes that this raffle is the last opened, and gives its grid.
pub fn open(choice: Choice) -> Pad {
  archive = stored()
  @unsaved.give_way_to(archive)
  pad = @unsaved.pad_for(choice) else archive.shelf().pad_for(choice)
  @shown_stamp = archive.newest(choice)?.stamp else 0
  warning.end_dismissal()
  warning.report_save(save_on_opening(archive, choice))
  pad
}

pub fn save(choice: Choice, pad: Pad) {
  archive = stored()
  @unsaved.note(archive, choice, pad, Clock.now())
  @unsaved.give_way_to(archive)
  warning.report_save(save_on_change(archive, choice))
}

// It gives whether everything was saved.
fn save_on_opening(archive: Archive, current: Choice) -> Bool {
  if not mend(archive) { return false }
  sweep(archive)
  put_unsaved(archive, current)
  put_last_opened(current) and @unsaved.is_empty()
}

// It gives whether everything was saved.
fn save_on_change(archive: Archive, current: Choice) -> Bool {
  if not mend(archive) { return false }

  // A busy tab may not have heard that a grid was cleared, and so take its own for the 101st. So a
  // grid that's pushed out stays until a raffle opens, unless a Clear would bring it back.
  if @unsaved.has_a_clear() { sweep(archive) }
  put_unsaved(archive, current)

  // The save that failed may have been the one that opened this raffle.
  if warning.has_failed and not put_last_opened(current) { return false }
  @unsaved.is_empty()
}

fn put_last_opened(choice: Choice) -> Bool {
  Storage.set(:local, keys.last_opened, json.encode(choice))
}

fn put_unsaved(archive: Archive, current: Choice) {
  // The latest goes first, since it may be a Clear that makes room for the rest.
  for record in reverse @unsaved.records() {
    if not put(archive, record) { continue }
    @unsaved.forget(record.choice)
    if record.choice == current { @shown_stamp = record.stamp }
  }
}

fn put(archive: Archive, record: Record) -> Bool {
  (text, replaced) = (record.text(), archive.replaced_by(record))
  if not Storage.set(:local, record.key(), text) {
    // There may be room for it in place of the last one, which goes only once that's certain.
    last = replaced.last() else return false
    if not Storage.set(:local, last.key(), text) { return false }
    remove(last.key())
    if not Storage.set(:local, record.key(), text) { return false }
  }

  for earlier in replaced { remove(earlier.key()) }
  true
}

// Whatever can't be removed now is found again by the next sweep.
fn remove(key: Str) { _ = Storage.set(:local, key, none) }

fn sweep(archive: Archive) {
  (old_shelf, leftovers) = archive.sorted_out()

  // A record has to stay for as long as the old shelf's grid that it replaces.
  if old_shelf != archive.old_shelf
      and not Storage.set(:local, keys.old_shelf, json.encode(old_shelf)) {
    return
  }

  for record in leftovers { remove(record.key()) }
}

// Runs `on.outside_change` whenever another tab may have saved something.
pub helper watch(on.outside_change) {
  // A helper has to be named by a `live` line to run, though nothing reads that.
  live watcher = storage.watch(keys.prefix, on.outside_change: on.outside_change())
}

// The raffle's latest save, unless taking that would lose digits that this tab couldn't save. A
// Clear leaves a blank record, so a raffle that has none has been pushed out or damaged, and its
// grid stays on the screen.
pub fn grid_to_follow(choice: Choice) -> Pad? {
  if @unsaved.has_changes_to(choice) { return none }
  newest = try stored().newest(choice)
  if newest.stamp < @shown_stamp { return none }
  @shown_stamp = newest.stamp
  newest.pad
}
