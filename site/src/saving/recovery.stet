// Waiting out a crash. What one has taken is put back a moment after the page opens, and a save
// before then would take its place. So changes are shown at once, but wait here to be saved.
import ./change { Change }
import ./stored

// It's overdue once a change has waited long enough for the player to be warned.
pub data Backlog { changes: List<Change> = [], is_overdue: Bool = false }

// This is empty except while `stored.is_recovering`.
pub var backlog = Backlog {}

pub fn put_off(take change: Change) { @backlog.changes.push(change) }

task recover {
  // The browser only answers for a file once it has put the texts back.
  answer = await Storage.get_file(stored.album_key)
  stored.move_old_album()
  save_backlog()

  // If the second copy couldn't be read, it may still be the newer one.
  if answer is not :failed(_) { stored.renew_second_copy() }
}

task warn_if_overdue {
  run while not @backlog.changes.is_empty()

  await sleep(2s)
  @backlog.is_overdue = true
}

// A page that closes before the player has been warned saves what's waiting. That costs nothing
// that a crash took, since the next page puts it back all the same.
task save_on_leaving {
  run while not @backlog.changes.is_empty() and not @backlog.is_overdue

  await Window.wait_for(["pagehide"])
  save_backlog()
}

fn save_backlog() {
  stored.end_recovery()
  for change in replace(edit @backlog, Backlog {}).changes { stored.commit(change) }
}
