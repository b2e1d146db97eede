// Keeps each tab's match from one visit to the next.
//
// The match is saved in session storage, which belongs to the tab. But Back can bring back an
// earlier visit just as it was, and if another site came between, Chromium shows that visit the
// session storage of its own time too, even after a reload. Local storage doesn't stay behind like
// that, so a spare copy goes there, under the tab's id.
import json
import page { StorageArea }
import storage

import ./series { Series }
import ./this_tab

// A visit is `behind` if its tab has got further with the match, and no copy of that can be had.
pub type Standing = unchecked | current | behind

// The match that's under `match_key` is of the revision that's under `revision_key`. If a change
// can't be saved, one of the two is removed, so that the older match never passes for the latest.
data Shelf { area: StorageArea, match_key: Text, revision_key: Text }

const own_shelf = Shelf { area: :session, match_key: "series", revision_key: "revision" }

live saved = storage.slot<Series?>("series", none, area: :session, shows_notice: false)
pub live last_saved = @saved.value

pub var standing = Standing.unchecked

var is_saved = true
var is_spared = true
pub live has_failed = not @is_saved or not @is_spared

// A revision is the time of a change, in milliseconds. `shown_at` is none while the page is away.
var revision = own_shelf.revision() else 0
var shown_at: Int? = none

pub fn note_arrival() {
  this_tab.arrive()
  @shown_at = Clock.now().ms()
}

// Only the first call counts, since a later one could come after another visit has begun.
pub fn note_leaving() {
  if @shown_at is not none { this_tab.leave() }
  @shown_at = none
}

// Gives the tab's match if that's newer than this visit's.
pub fn catch_up() -> Series? {
  part_from_twin(try @shown_at)
  this_tab.hold_id()

  // A tab that has an id has tried to save. If this visit didn't fail to, then another did.
  has_missed_a_change = this_tab.id() is not none and own_shelf.revision() is none and @is_saved
  var is_current = @standing != :behind and not has_missed_a_change
  var newer: Series? = none
  for shelf in [some(own_shelf), spare_shelf()].filter_map(shelf => shelf) {
    shelved = shelf.revision() else continue
    if shelved < @revision or (shelved == @revision and is_current) { continue }
    (newer, @revision) = (shelf.series(), shelved)
    is_current = newer is not none
  }

  @standing = if is_current { :current } else { :behind }
  if newer is some(series) { write(series) }
  newer
}

// A new match can be played, whatever became of the last one.
pub fn start_afresh() { @standing = :current }

pub fn save(series: Series) {
  // A page can begin to leave and then stay, as it does for a download.
  if @shown_at is none { note_arrival() }
  if @saved.value != series { @revision = max(@revision + 1, Clock.now().ms()) }
  write(series)
}

// A tab that was duplicated while it showed another page shares its id. A change that's made while
// this visit is showing can only be that twin's.
fn part_from_twin(shown_since: Int) {
  shelved = spare_shelf()?.revision() else return
  if shelved > max(@revision, shown_since) { this_tab.take_new_id() }
}

fn write(series: Series) {
  if this_tab.id() is none { this_tab.take_new_id() }
  (@is_saved, @is_spared) = (write_own(series), write_spare(series))
}

fn write_own(series: Series) -> Bool {
  if own_shelf.revision() == @revision { return true }
  @saved.set(copy series)
  own_shelf.set_revision(if @saved.has_failed { none } else { @revision })
}

fn write_spare(series: Series) -> Bool {
  shelf = spare_shelf() else return false
  if shelf.revision() == @revision and shelf.text() is not none { return true }
  text = json.encode(series)
  if Storage.set(:local, shelf.match_key, text) and shelf.set_revision(@revision) { return true }

  // Nothing tells a page that a tab has closed, so spares stay until their room is needed. Their
  // revisions stay even then, so that a tab that's still open can tell when it's behind.
  for key in Storage.keys(:local) {
    if key.starts_with("spare/") { _ = Storage.set(:local, key, none) }
  }

  shelf.set_revision(@revision) and Storage.set(:local, shelf.match_key, text)
}

fn spare_shelf() -> Shelf? {
  id = try this_tab.id()
  Shelf { area: :local, match_key: "spare/{id}", revision_key: "revision/{id}" }
}

fn Shelf.text(self) -> Text? { Storage.get(@area, @match_key) }
fn Shelf.series(self) -> Series? { json.try_decode<Series>(try @text()) }
fn Shelf.revision(self) -> Int? { Storage.get(@area, @revision_key)?.to_int() }

// A revision is always the same size, so it can be replaced even when storage is full.
fn Shelf.set_revision(self, number: Int?) -> Bool {
  if number is some(known) and Storage.set(@area, @revision_key, known.zero_pad(15)) { return true }
  _ = Storage.set(@area, @revision_key, none)
  false
}
