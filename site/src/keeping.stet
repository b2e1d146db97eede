// Keeps each tab's match from one visit to the next.
//
// The tab's own copy is in session storage. But Back can bring back an earlier visit just as it
// was, and if another site came between, Chromium shows that visit the session storage of its own
// time too, even after a reload. Local storage doesn't stay behind like that, so a spare copy goes
// there. Each copy has a revision, and a visit takes the latest whenever it's shown.
//
// stored.stet lists the keys.
import browser
import json

import ./own_copy
import ./series { Series }
import ./spare
import ./this_tab

// A visit is `behind` if its tab has got further with the match, and no copy of that can be had.
pub type Standing = unchecked | current | behind

pub var standing = Standing.unchecked

// The revision of the latest change that this visit knows of.
var revision = own_copy.revision() else 0

// It's none while the page is away.
var shown_at: Int? = none

var is_own_copy_saved = true
var is_spare_saved = true
pub live has_failed = not @is_own_copy_saved or not @is_spare_saved

// A visit opens with this match, and then catches up.
pub live last_saved = own_copy.last_known

// Calls `take_up` whenever the tab turns out to have a newer match than this visit's.
// These are listeners since a task that waited for the events might not wake before the page froze.
pub fn follow_visits(take_up: later nonblocking fn(Series)) {
  arrive()
  catch_up(take_up)
  window.on_pageshow(event => {
    if event.persisted {
      arrive()
      catch_up(take_up)
    }
  })

  // Another visit's last save can reach this one a moment after it's shown.
  window.on_storage(_ => catch_up(take_up))

  // "pagehide" can come after the next visit has begun, but some phones send nothing sooner.
  window.on_beforeunload(_ => leave())
  window.on_pagehide(_ => leave())
}

fn arrive() {
  this_tab.sign_in()
  @shown_at = Clock.now().ms()
}

// Only the first call counts, since a later one could come after another visit has begun.
fn leave() {
  if @shown_at is not none { this_tab.sign_out() }
  @shown_at = none
}

// Takes the latest copy if this visit lacks it. If that copy has gone, the visit is behind.
fn catch_up(take_up: fn(Series)) {
  shown_since = @shown_at else return
  if has_twin(shown_since) { this_tab.take_new_id() }
  this_tab.hold_id()

  latest = latest_revision()
  if latest == @revision and not has_missed_a_change() {
    @standing = :current
  } else if copy_at(latest) is some(series) {
    (@revision, @standing) = (latest, :current)
    write(series)
    take_up(series)
  } else {
    (@revision, @standing) = (latest, :behind)
  }
}

// A tab that was duplicated while it showed another page shares its id. A change that's made while
// this visit is showing can only be that twin's.
fn has_twin(shown_since: Int) -> Bool {
  spare_revision() is some(number) and number > max(@revision, shown_since)
}

fn latest_revision() -> Int {
  max(@revision, max(own_copy.revision() else @revision, spare_revision() else @revision))
}

// A tab that has an id has tried to save. If the own copy has no revision, and this visit didn't
// fail to save it, then another did.
fn has_missed_a_change() -> Bool {
  @standing == :behind
    or (this_tab.id() is not none and own_copy.revision() is none and @is_own_copy_saved)
}

fn copy_at(number: Int) -> Series? {
  if own_copy.revision() == number and own_copy.load() is some(series) { return series }
  if spare_revision() == number { spare.load(try this_tab.id()) } else { none }
}

fn spare_revision() -> Int? { spare.revision(try this_tab.id()) }

// A new match can be played, whatever became of the last one.
pub fn start_afresh() { @standing = :current }

pub fn save(series: Series) {
  // A page can begin to leave and then stay, as it does for a download.
  if @shown_at is none { arrive() }
  if own_copy.last_known != series { @revision = max(@revision + 1, Clock.now().ms()) }
  write(series)
}

fn write(series: Series) {
  if this_tab.id() is none { this_tab.take_new_id() }
  @is_own_copy_saved = own_copy.write(series, @revision)
  @is_spare_saved = write_spare_making_room(series)
}

fn write_spare_making_room(series: Series) -> Bool {
  tab = this_tab.id() else return false
  if spare.has(tab, @revision) { return true }
  text = json.encode(series)
  spare.write(tab, text, @revision) or spare.clear_all_and_write(tab, text, @revision)
}
