// The album that the page shows, and all that the rest of the page needs to save it.
import ../rules/album { Album }
import ./change { Change }
import ./recovery
import ./stored

pub live album = with_changes(stored.album, recovery.backlog.changes)

// True if the save was damaged when the page opened, until a move or help is saved in its place.
pub live is_album_lost = stored.is_lost

// True if a reload would lose something that the page shows.
pub live is_unsaved = stored.is_unsaved or recovery.backlog.is_overdue

// Returns false if it's a move on cards that another tab has changed.
pub fn save(take change: Change) -> ignorable Bool {
  if not stored.is_recovering { return stored.commit(change) }
  var trial = copy @album
  if not change.apply(edit trial) { return false }
  recovery.put_off(change)
  true
}

// This isn't a Change, since one of those may be saved later by a task, and app.stet's claim needs
// the player's yes to come earlier in the same run of code. So it waits out a recovery here.
pub fn throw_away(key: Text) {
  await until not stored.is_recovering
  stored.throw_away(key)
}

// Takes in what other tabs have saved, in case this one was frozen and missed it.
pub fn read_again() { stored.read_again() }

fn with_changes(take album: Album, changes: [Change]) -> Album {
  for change in changes { _ = change.apply(edit album) }
  album
}
