// The warning that the page can't save. It takes room from the table, so that it covers nothing.
import ./keeping
import ./sound

// One that's dismissed comes back only when saving fails afresh.
pub view Warning() {
  if keeping.has_failed or sound.is_unsaved { <Unsaved key={keeping.has_failed}/> }
}

view Unsaved() {
  var is_dismissed = false

  if not @is_dismissed {
    <div role="alert">
      <p>"Your changes couldn't be saved on this device."</p>
      <button on.click={@is_dismissed = true}>"Dismiss"</button>
    </div>
  }
}
