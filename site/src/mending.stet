// Deals with saved texts that can't be read. Nothing else is saved until they're out of the way.
import json
import widgets/toasts
import ./archive { Archive }
import ./keys

// The damaged texts that the player was last told of. They stay in storage while saves fail.
var reported: List<Text> = []

// Tells of damaged texts, and moves them out of the way. It gives false if there's no room for
// that.
pub fn mend(archive: Archive) -> Bool {
  texts = archive.damaged.values()
  if texts.any(text => not @reported.has(text)) {
    toasts.show("Some saved work couldn’t be read.", kind: :warning, duration: 0s)
    @reported = texts
  }

  for key, text in archive.damaged {
    salvaged = if key == keys.old_shelf { json.encode(archive.old_shelf) } else { none }
    if not (set_aside(text) and Storage.set(:local, key, salvaged)) { return false }
  }

  true
}

fn set_aside(text: Str) -> Bool {
  var key: Text = keys.unread, count = 1
  while Storage.get(:local, key) is some(held) {
    if held == text { return true }
    count += 1
    key = "{keys.unread}.{count}"
  }

  Storage.set(:local, key, text)
}
