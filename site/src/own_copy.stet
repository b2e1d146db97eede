// The copy of the match that's in the tab's session storage.
import json
import storage

import ./series { Series }
import ./stored

// Writing through a slot has Stet check that older saves still open, and set aside one that won't.
live slot = storage.slot<Series?>(stored.own_copy_key, none, area: :session, shows_notice: false)

// The match that this visit opened with, or has since written or heard of.
pub live last_known = @slot.value

pub fn revision() -> Int? { stored.own_revision.get() }

// The match that's there now, which another visit may have written while this one was away.
pub fn load() -> Series? { json.try_decode<Series>(try stored.own_copy.get()) }

// If this fails, the older match is left with no revision, so that it can't pass for the latest.
pub fn write(series: Series, number: Int) -> Bool {
  if revision() == number { return true }
  @slot.set(copy series)
  if not @slot.has_failed { return stored.own_revision.set(number) }
  stored.own_revision.remove()
  false
}
