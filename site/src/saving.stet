// The album, and how the browser keeps it. It's in the area `:unsent`, which outlasts a crash.
import json
import page
import storage
import time { Date }
import ./rules/album { Album, Seen }
import ./rules/board { Board }
import ./rules/help { Help }
import ./rules/puzzle { Puzzle }
import ./rules/words { Word }

pub type Change = move(Puzzle, Seen, Board, Date) | help(List<Word>, Help)

const album_key = "recipe-card"

// Earlier releases kept the album in `:local`. It's read from there until it has been moved.
var unmoved_text = if Storage.get(:unsent, album_key) is none {
  Storage.get(:local, album_key)
} else {
  none
}

live unmoved = json.try_decode<Album>(@unmoved_text else "")

live slot = storage.slot(
  album_key,
  @unmoved else Album {},
  area: :unsent,
  shows_notice: false,
  on.outside_change: follow(),
)

// This is the slot's album, until another tab replaces a damaged save with one that has less. This
// tab may then have the only copy, so it keeps that, and saves nothing more until it's reloaded.
var held = @slot.value
var is_cut_off = false

// What a crash has taken is put back a moment after the page opens. A save before then would take
// its place, so changes are shown at once, but wait to be saved.
var is_recovering = true
var waiting: List<Change> = []
var is_overdue = false

pub live album = with_changes(@held, @waiting)

// True if the save was damaged when the page opened, until a move or help is saved in its place.
pub var is_album_lost = @slot.is_unreadable or (@unmoved_text is not none and @unmoved is none)

// Every puzzle is in the one slot, so a save that succeeds brings them all up to date. If the save
// is damaged while the page is open, the slot keeps its cards, but they're no longer stored.
pub live is_unsaved =
  @slot.has_failed or (@slot.is_unreadable and not @is_album_lost) or @is_cut_off or @is_overdue

task recover {
  // The browser only answers for a file once it has put the texts back.
  _ = await Storage.get_file(album_key)
  move_earlier_album()
  stop_waiting()
}

task warn_if_overdue {
  run while not @waiting.is_empty()

  await sleep(2s)
  @is_overdue = true
}

// A page that closes before the player has been warned saves what's waiting. That costs nothing
// that a crash took, since the next page puts it back all the same.
task save_on_leaving {
  run while not @waiting.is_empty() and not @is_overdue

  await Window.wait_for(["pagehide"])
  stop_waiting()
}

task await_new_album {
  await until @slot.found is not none and not @slot.is_unreadable and not @slot.has_failed
  @is_album_lost = false
}

// Returns false if it's a move on cards that another tab has changed.
pub fn make(take change: Change) -> ignorable Bool {
  if @is_recovering {
    var trial = copy @album
    if not apply(change, edit trial) { return false }
    @waiting.push(change)
    return true
  }

  read_again()
  if change is :move(_, _, board, _) { take_stored_help(board.cousins) }
  save(it => apply(change, edit it))
}

pub fn throw_away(key: Text) {
  await until not @is_recovering
  read_again()
  save(it => it.throw_away(key))
}

// Takes in what other tabs have saved, in case this one was frozen and missed it.
pub fn read_again() {
  @slot.read_again()
  follow()
}

fn follow() {
  if not @is_recovering and not @held.gives_way_to(@slot.value) { @is_cut_off = true }
  if not @is_cut_off { @held = @slot.value }
}

fn save<R: Owned>(make_change: pure fn(edit Album) -> R) -> R {
  if @is_cut_off { return make_change(edit @held) }
  edition = if @slot.is_unreadable { some(page.uuid()) } else { none }
  outcome = @slot.change(it => {
    if edition is some(name) { it.edition = name }
    make_change(edit it)
  })

  @held = @slot.value
  outcome
}

// A tab with unsaved changes stops following the others, but their help still counts in it.
fn take_stored_help(cousins: [Word]) {
  if not @slot.has_failed and not @is_cut_off { return }
  stored = json.try_decode<Album>(Storage.get(:unsent, album_key) else return) else return
  make(:help(cousins, stored.help_on(cousins)))
}

fn move_earlier_album() {
  text = Storage.get(:local, album_key) else return
  if not Storage.set_if_unchanged(:unsent, album_key, none, text) { return }

  // A tab of the earlier release may still be open, and would save where this one no longer looks.
  // It warns instead if its text has a field that it doesn't know, once this slot has saved a
  // change.
  earlier = json.try_decode<Album>(text) else return
  _ = Storage.set(:local, album_key, json.encode(earlier))
  @slot.set(Album { ..earlier, edition: page.uuid() })
}

fn stop_waiting() {
  read_again()
  @is_recovering = false
  @is_overdue = false
  for change in replace(edit @waiting, []) { make(change) }
}

fn with_changes(take album: Album, changes: [Change]) -> Album {
  for change in changes { _ = apply(change, edit album) }
  album
}

fn apply(change: Change, edit album: Album) -> Bool {
  match change {
    :move(puzzle, seen, board, today) => album.play(puzzle, seen, board, today)
    :help(cousins, help) => {
      album.take_help(cousins, help)
      true
    }
  }
}
