// Keeps the grids in the browser's storage, which every tab shares.
import json
import storage
import widgets/toasts
import ./archive { Archive, Record }
import ./backlog { Backlog }
import ./keys
import ./pad { Pad }
import ./raffle { Choice }

var unsaved = Backlog()
var has_failed = false

// The latest save that this tab knows of the open raffle, which an earlier one mustn't replace.
var shown_stamp = 0

// A dismissal lasts until another raffle opens or a save works.
var is_dismissed = false
pub live is_warning = @has_failed and not @is_dismissed

pub fn dismiss_warning() { @is_dismissed = true }

// The damaged texts that the player was last told of. They stay in storage while saves fail.
var reported: List<Text> = []

fn stored() -> Archive {
  var texts = Map<Text, Text>()
  for key in Storage.keys(:local) {
    if key.starts_with(keys.prefix) { texts[key] = Storage.get(:local, key) else continue }
  }

  Archive(texts)
}

pub fn last_opened() -> Choice? {
  json.try_decode<Choice>(Storage.get(:local, keys.last_opened) else "")
    else stored().old_shelf.last_opened
}

// Notes that this raffle is the last opened, and gives its grid.
pub fn open(choice: Choice) -> Pad {
  archive = stored()
  @unsaved.give_way_to(archive)
  pad = @unsaved.pad_for(choice) else archive.shelf().pad_for(choice)
  @shown_stamp = archive.newest(choice)?.stamp else 0
  @is_dismissed = false
  store(archive, choice, is_opening: true)
  pad
}

pub fn save(choice: Choice, pad: Pad) {
  archive = stored()
  @unsaved.note(archive, choice, pad, Clock.now())
  @unsaved.give_way_to(archive)
  store(archive, choice)
}

fn store(archive: Archive, current: Choice, is_opening: Bool = false) {
  if not mend(archive) {
    @has_failed = true
    return
  }

  // A busy tab may not have heard that a grid was cleared, and so take its own for the 101st. So
  // a grid that's pushed out goes only when a raffle opens, or a Clear would otherwise bring it
  // back.
  records = @unsaved.records()
  if is_opening or records.any(it => it.pad.is_blank()) { sweep(archive) }

  // The latest goes first, since it may be a Clear that makes room for the rest.
  for record in reverse records {
    if not put(archive, record) { continue }
    @unsaved.forget(record.choice)
    if record.choice == current { @shown_stamp = record.stamp }
  }

  // The save that failed may have been the one that opened this raffle.
  if is_opening or @has_failed {
    @has_failed = not Storage.set(:local, keys.last_opened, json.encode(current))
  }

  if not @unsaved.records().is_empty() { @has_failed = true }
  if not @has_failed { @is_dismissed = false }
}

fn put(archive: Archive, record: Record) -> Bool {
  (text, replaced) = (record.text(), archive.replaced_by(record))
  if not Storage.set(:local, record.key(), text) {
    // There may be room for it in place of the last one, which goes only once that's certain.
    last = replaced.last() else return false
    if not Storage.set(:local, last.key(), text) { return false }
    remove(last.key())
    if not Storage.set(:local, record.key(), text) { return false }
  }

  for earlier in replaced { remove(earlier.key()) }
  true
}

// Whatever can't be removed now is found again by the next sweep.
fn remove(key: Str) { _ = Storage.set(:local, key, none) }

fn sweep(archive: Archive) {
  (old_shelf, leftovers) = archive.sorted_out()

  // A record has to stay for as long as the old shelf's grid that it replaces.
  if old_shelf != archive.old_shelf
      and not Storage.set(:local, keys.old_shelf, json.encode(old_shelf)) {
    return
  }

  for record in leftovers { remove(record.key()) }
}

// Tells of damaged texts, and moves them out of the way. It gives false if there's no room for
// that.
fn mend(archive: Archive) -> Bool {
  texts = archive.damaged.values()
  if texts.any(text => not @reported.has(text)) {
    toasts.show("Some saved work couldn’t be read.", kind: :warning, duration: 0s)
    @reported = texts
  }

  for key, text in archive.damaged {
    salvaged = if key == keys.old_shelf { json.encode(archive.old_shelf) } else { none }
    if not (set_aside(text) and Storage.set(:local, key, salvaged)) { return false }
  }

  true
}

fn set_aside(text: Str) -> Bool {
  var key: Text = keys.unread, count = 1
  while Storage.get(:local, key) is some(held) {
    if held == text { return true }
    count += 1
    key = "{keys.unread}.{count}"
  }

  Storage.set(:local, key, text)
}

// Runs `on.outside_change` whenever another tab may have saved something.
pub helper watch(on.outside_change) {
  live watcher = storage.watch(keys.prefix, on.outside_change: on.outside_change())
}

// The raffle's latest save, unless taking that would lose digits that this tab couldn't save. A
// Clear leaves a blank record, so a raffle that has none has been pushed out or damaged, and its
// grid stays on the screen.
pub fn grid_to_follow(choice: Choice) -> Pad? {
  if @unsaved.has_changes_to(choice) { return none }
  newest = try stored().newest(choice)
  if newest.stamp < @shown_stamp { return none }
  @shown_stamp = newest.stamp
  newest.pad
}
