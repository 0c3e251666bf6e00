// The album that the browser stores, and how a tab survives damage to it. It's in the area
// `:unsent`, which outlasts a crash.
import json
import page
import storage
import ../rules/album { Album }
import ../rules/words { Word }
import ./change { Change }
import ./old_albums

pub const album_key = "recipe-card"

// A tab goes through these in order, and only a reload takes it back.
type Phase =
  // What a crash took may be about to come back. It takes whatever is stored, and changes wait.
  | recovering
  // It saves its own changes, and takes the other tabs'.
  | sharing
  // Another tab has replaced a damaged save with one that has less. This tab may have the only
  // copy of the rest, so it keeps its own album, and saves nothing more.
  | cut_off

var phase = Phase.recovering
var unmoved = old_albums.find_unmoved(album_key)

live slot = storage.slot(
  album_key,
  @unmoved.album,
  area: :unsent,
  shows_notice: false,
  on.outside_change: follow(),
)

// This is the slot's album, unless the tab is cut off.
pub var album = @slot.value
pub var is_lost = @slot.is_unreadable or @unmoved.is_unreadable
pub live is_recovering = @phase is :recovering

// Every puzzle is in the one slot, so a save that succeeds brings them all up to date. If the save
// is damaged while the page is open, the slot keeps its cards, but they're no longer stored.
pub live is_unsaved =
  @slot.has_failed or (@slot.is_unreadable and not @is_lost) or @phase is :cut_off

task await_new_album {
  await until @slot.found is not none and not @slot.is_unreadable and not @slot.has_failed
  @is_lost = false
}

pub fn move_old_album() {
  moved = old_albums.move(album_key) else return

  // The slot only writes an album that has changed, and the earlier release's tabs only warn once
  // it has written one.
  @slot.set(Album { ..moved, edition: page.uuid() })
}

pub fn end_recovery() {
  read_again()
  if @phase is :recovering { @phase = :sharing }
}

// Each write to `:unsent` is copied to where a crash can't take it, but that's cut short if the
// page is left at once. Writing the same text again makes up for it.
pub fn renew_second_copy() {
  if @slot.is_unreadable { return }
  text = Storage.get(:unsent, album_key) else return
  _ = Storage.set_if_unchanged(:unsent, album_key, text, text)
}

// Returns false if it's a move on cards that another tab has changed.
pub fn commit(change: Change) -> ignorable Bool {
  read_again()
  if change is :move(_, _, board, _) { take_missed_help(board.cousins) }
  update(it => change.apply(edit it))
}

pub fn throw_away(key: Text) {
  read_again()
  update(it => it.throw_away(key))
}

pub fn read_again() {
  @slot.read_again()
  follow()
}

fn follow() {
  if @phase is :sharing and not @album.gives_way_to(@slot.value) { @phase = :cut_off }
  if @phase is not :cut_off { @album = @slot.value }
}

fn update<R: Owned>(make_change: pure fn(edit Album) -> R) -> R {
  if @phase is :cut_off { return make_change(edit @album) }
  edition = if @slot.is_unreadable { some(page.uuid()) } else { none }
  outcome = @slot.change(it => {
    if edition is some(name) { it.edition = name }
    make_change(edit it)
  })

  @album = @slot.value
  outcome
}

// A tab with unsaved changes stops following the others, but their help still counts in it.
fn take_missed_help(cousins: [Word]) {
  if not @slot.has_failed and @phase is not :cut_off { return }
  theirs = json.try_decode<Album>(Storage.get(:unsent, album_key) else return) else return
  help = theirs.help_on(cousins)
  update(it => it.take_help(cousins, help))
}
