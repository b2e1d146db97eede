// Tells this tab from the others, by an id that all of its visits share.
//
// A duplicated tab starts with a copy of its original's session storage, which says that the page
// is showing, so it takes a new id. The page that follows a crash finds the same, and its tab's
// earlier visits have to learn of that new id. So either names itself as the old id's heir, and an
// original that's still there takes that back.
import page

var is_first_showing = true

// It's none until the tab has tried to save.
pub fn id() -> Text? { Storage.get(:session, "tab") }

pub fn take_new_id() {
  _ = Storage.set(:session, "tab", page.uuid())
  hold_id()
}

// While its page is showing, an id is its own heir.
pub fn hold_id() { set_heir(id(), id()) }

pub fn arrive() {
  old_id = id()
  if @is_first_showing and Storage.get(:session, "showing") == "y" {
    take_new_id()
    if heir_of(old_id) is not none { set_heir(old_id, id()) }
  } else {
    var latest = old_id
    while heir_of(latest) is some(heir) and heir != latest { latest = heir }
    _ = Storage.set(:session, "tab", latest)
  }

  @is_first_showing = false
  _ = Storage.set(:session, "showing", "y")
}

pub fn leave() {
  _ = Storage.set(:session, "showing", "n")
  set_heir(id(), none)
}

fn heir_of(tab: Str?) -> Text? { Storage.get(:local, "heir/{try tab}") }

fn set_heir(tab: Str?, heir: Str?) {
  if tab is some(known) { _ = Storage.set(:local, "heir/{known}", heir) }
}
