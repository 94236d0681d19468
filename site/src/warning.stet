// The warning of a failed save. A plain toast won't do, since it can't be taken back.
import ./saving

pub view Warning() {
  if saving.is_warning {
    <div class="not-saved" role="alert">
      <span>"Your changes couldn't be saved on this device."</span>
      // A click leaves the focus where it was, so that the arrow keys go on working.
      <button
        class="link"
        on.mousedown={event.prevent_default()}
        on.click={saving.dismiss_warning()}
      >
        "Dismiss"
      </button>
    </div>
  }
}
