// The copy of a tab's match that's in local storage, under the tab's id.
import json

import ./series { Series }
import ./stored

pub fn revision(tab: Str) -> Int? { stored.spare_revision(tab).get() }

pub fn load(tab: Str) -> Series? { json.try_decode<Series>(try stored.spare(tab).get()) }

pub fn has(tab: Str, number: Int) -> Bool {
  revision(tab) == number and stored.spare(tab).get() is not none
}

pub fn write(tab: Str, text: Str, number: Int) -> Bool {
  stored.spare(tab).set(text) and stored.spare_revision(tab).set(number)
}

// Nothing tells a page that a tab has closed, so spares stay until their room is needed. This
// tab's old spare goes too, so the new revision can be stored first, whether or not the text fits.
pub fn clear_all_and_write(tab: Str, text: Str, number: Int) -> Bool {
  for entry in stored.every_spare() { _ = entry.set(none) }
  stored.spare_revision(tab).set(number) and stored.spare(tab).set(text)
}
