// Tells this tab from the others, by an id that all of its visits share.
import page

var is_first_showing = true

// It's none until the tab has tried to save.
pub fn id() -> Text? { Storage.get(:session, "tab") }

pub fn take_new_id() { _ = Storage.set(:session, "tab", page.uuid()) }

pub fn arrive() {
  // A duplicate starts with a copy of its original's session storage, which says that it's showing.
  if @is_first_showing and Storage.get(:session, "showing") == "y" { take_new_id() }
  @is_first_showing = false
  _ = Storage.set(:session, "showing", "y")
}

pub fn leave() { _ = Storage.set(:session, "showing", "n") }
