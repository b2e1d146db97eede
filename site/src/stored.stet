// Every key that the page stores, and what it means. People's browsers hold these already, so no
// key or form may change. Any key that begins with "stet:" is Stet's own.
import page { StorageArea }

// These are in session storage, which belongs to one tab. A duplicated tab starts with a copy.

// The tab's own copy of its match, as JSON. It's a slot, so Stet may put text that it couldn't read
// under "series.unread", and text that had unknown fields under "series.replaced".
pub const own_copy_key = "series"
pub const own_copy = in_session(own_copy_key)

// The revision of the own copy. It's removed if a change can't be saved there.
pub const own_revision = Revision { entry: in_session("revision") }

// The tab's id, which names its keys in local storage. There's none until it has tried to save.
pub const tab_id = in_session("tab")

// Whether the page was showing when this session storage was last written. It's "n" if not, so
// that it can be raised again when storage is full.
pub const session_showing = Flag { entry: in_session("showing"), lowered: "n" }

// These are in local storage, which is the same for every tab and every visit.

// Whether the sound is off, as JSON. It's a slot too.
pub const muted_key = "muted"

// A tab's spare copy of its match, as JSON.
pub fn spare(tab: Str) -> Entry { in_local("{spare_prefix}{tab}") }

const spare_prefix = "spare/"

// The revision of a tab's latest change. It stays if the spare goes, which is how a visit can tell
// that it's behind.
pub fn spare_revision(tab: Str) -> Revision { Revision { entry: in_local("revision/{tab}") } }

// Whether a page with this id has yet to leave. It's removed if not, so as not to outlast its tab.
pub fn id_showing(tab: Str) -> Flag { Flag { entry: in_local("showing/{tab}"), lowered: none } }

// The id that a page took in place of this one, when it couldn't tell a crash from a duplicate.
pub fn heir(tab: Str) -> Entry { in_local("heir/{tab}") }

pub fn every_spare() -> List<Entry> {
  Storage.keys(:local).filter(key => key.starts_with(spare_prefix)).map(key => in_local(key))
}

// One key, with any text.
pub type Entry { area: StorageArea, key: Text }

fn in_session(key: Str) -> Entry { Entry { area: :session, key } }
fn in_local(key: Str) -> Entry { Entry { area: :local, key } }

pub fn Entry.get(self) -> Text? { Storage.get(@area, @key) }

// Gives false if storage is full or blocked. Setting none removes the key.
pub fn Entry.set(self, text: Str?) -> Bool { Storage.set(@area, @key, text) }

// A yes or a no, which is "y" while it's raised.
pub type Flag { entry: Entry, lowered: Text? }

pub fn Flag.is_raised(self) -> Bool { @entry.get() == "y" }
pub fn Flag.raise(self) { _ = @entry.set("y") }
pub fn Flag.lower(self) { _ = @entry.set(@lowered) }

// The time of a change to the match, in milliseconds. It always has 15 digits, so that it can be
// replaced even when storage is full.
pub type Revision { entry: Entry }

pub fn Revision.get(self) -> Int? { @entry.get()?.to_int() }

// If the new number can't be stored, the old one is removed, so that it can't pass for the latest.
pub fn Revision.set(self, number: Int) -> Bool {
  if @entry.set(number.zero_pad(15)) { return true }
  @remove()
  false
}

pub fn Revision.remove(self) { _ = @entry.set(none) }
