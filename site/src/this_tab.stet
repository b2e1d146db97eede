// Tells this tab from the others, by an id that all of its visits share.
//
// A duplicated tab starts with a copy of its original's session storage, which says that the page
// is showing, so it takes a new id. The page that follows a crash finds the same, and its tab's
// earlier visits have to learn of that new id. So either names itself as the old id's heir, which
// counts only if that id's page never left. An original that's still showing disowns it.
import page

import ./stored

var is_new_visit = true

pub fn id() -> Text? { stored.tab_id.get() }

// Settles which id this visit goes by, each time that it's shown.
pub fn sign_in() {
  known = id()
  if @is_new_visit and stored.session_showing.is_raised() {
    take_new_id()
    if known is some(former) { _ = stored.heir(former).set(id()) }
  } else {
    _ = stored.tab_id.set(known.map(former => last_heir(former)))
  }

  @is_new_visit = false
  stored.session_showing.raise()
}

pub fn sign_out() {
  stored.session_showing.lower()
  if id() is some(tab) { stored.id_showing(tab).lower() }
}

pub fn take_new_id() {
  _ = stored.tab_id.set(page.uuid())
  hold_id()
}

// Says that this id's page is alive, and so has no heir.
pub fn hold_id() {
  tab = id() else return
  stored.id_showing(tab).raise()
  _ = stored.heir(tab).set(none)
}

// The id that this one has become, after any number of crashes.
fn last_heir(former: Str) -> Text {
  var tab: Text = former
  while stored.id_showing(tab).is_raised() and stored.heir(tab).get() is some(heir) { tab = heir }
  tab
}
