// The warning of a failed save. A plain toast won't do, since it can't be taken back.

// Whether the latest save failed.
pub var has_failed = false

// A dismissal lasts until another raffle opens or a save works.
var is_dismissed = false
pub live is_shown = @has_failed and not @is_dismissed

pub fn end_dismissal() { @is_dismissed = false }

pub fn report_save(has_worked: Bool) {
  @has_failed = not has_worked
  if has_worked { end_dismissal() }
}

pub view Warning() {
  if @is_shown {
    <div class="not-saved" role="alert">
      <span>"Your changes couldn't be saved on this device."</span>
      // A click leaves the focus where it was, so that the arrow keys go on working.
      <button class="link" on.mousedown={event.prevent_default()} on.click={@is_dismissed = true}>
        "Dismiss"
      </button>
    </div>
  }
}
