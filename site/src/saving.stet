// Keeps the shelf in the browser's storage, which every tab shares.
import storage
import widgets/toasts
import ./backlog { Backlog }
import ./pad { Pad }
import ./shelf { Choice, Shelf }

pub const key = "raffles"

// The slot writes the shelf, and keeps damaged text under "raffles.unread".
// It's never read or `change`d, since after a failed save it takes no notice of other tabs, and
// won't save over them.
live slot = storage.slot(key, Shelf(), from_text: Shelf.from_whole, shows_notice: false)
var unsaved = Backlog()

// A dismissal lasts until another raffle opens or a save works.
var is_dismissed = false
pub live is_warning = @slot.has_failed and not @is_dismissed

pub fn dismiss_warning() { @is_dismissed = true }

// The damaged text that the player was last told of. It stays in storage while saves fail.
var reported: Text? = none

// What can be read of the stored shelf.
fn stored() -> Shelf {
  text = Storage.get(:local, key) else return Shelf()
  if Shelf.from_whole(text) is some(whole) { return whole }
  if @reported != text {
    toasts.show("Some saved work couldn’t be read.", kind: :warning, duration: 0s)
    @reported = text
  }

  Shelf.salvaged_from(text)
}

pub fn last_opened() -> Choice? { stored().last_opened }

// Notes that this raffle is the last opened, and gives its grid.
pub fn open(choice: Choice, size: Size) -> Pad {
  @is_dismissed = false
  var newest = stored()
  @unsaved.add_to(edit newest)
  newest.last_opened = choice
  store(newest)
  newest.pad_for(choice, size)
}

pub fn save(choice: Choice, pad: Pad) {
  var newest = stored()
  @unsaved.note(newest, choice, pad)
  @unsaved.add_to(edit newest)
  newest.put(choice, pad)

  // The save that failed may have been the one that opened this raffle.
  if @slot.has_failed { newest.last_opened = choice }
  store(newest)
}

fn store(newest: Shelf) {
  @slot.set(newest)
  if not @slot.has_failed {
    @unsaved = Backlog()
    @is_dismissed = false
  }
}

// The raffle's saved grid, unless taking that would lose digits that this tab couldn't save. No tab
// writes damaged text, so that's left for the next save to mend.
pub fn grid_to_follow(choice: Choice, size: Size) -> Pad? {
  if @unsaved.has(choice) { return none }
  text = Storage.get(:local, key) else return Pad.blank(size)
  (try Shelf.from_whole(text)).pad_for(choice, size)
}
