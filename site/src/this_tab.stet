// Tells this tab from the others, by an id that all of its visits share.
//
// A duplicated tab starts with a copy of its original's session storage, which says that the page
// is showing, so it takes a new id. The page that follows a crash finds the same, and its tab's
// earlier visits have to learn of that new id. So either names itself as the old id's heir, which
// counts only if that id's page never left. An original that's still showing disowns it.
import page

var is_new_visit = true

// It's none until the tab has tried to save.
pub fn id() -> Text? { Storage.get(:session, "tab") }

pub fn take_new_id() {
  _ = Storage.set(:session, "tab", page.uuid())
  hold_id()
}

pub fn hold_id() {
  note("showing", id(), "y")
  note("heir", id(), none)
}

pub fn arrive() {
  var known = id()
  if @is_new_visit and Storage.get(:session, "showing") == "y" {
    take_new_id()
    note("heir", known, id())
  } else {
    while noted("showing", known) is not none and noted("heir", known) is some(heir) {
      known = heir
    }

    _ = Storage.set(:session, "tab", known)
  }

  @is_new_visit = false
  _ = Storage.set(:session, "showing", "y")
}

pub fn leave() {
  _ = Storage.set(:session, "showing", "n")
  note("showing", id(), none)
}

// These notes are in local storage, where every visit sees the same.
fn noted(topic: Str, tab: Str?) -> Text? { Storage.get(:local, "{topic}/{try tab}") }

fn note(topic: Str, tab: Str?, text: Str?) {
  if tab is some(known) { _ = Storage.set(:local, "{topic}/{known}", text) }
}
