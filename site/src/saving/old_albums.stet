// Earlier releases kept the album in `:local`, where a crash can take it. This one moves it to
// `:unsent`, under the same key.
import json
import ../rules/album { Album }

// An album that's only in `:local`. It stands in until it has been moved, which there may be no
// room for. If there's none, or it's unreadable, an empty one does.
pub data Unmoved { album: Album = Album {}, is_unreadable: Bool = false }

pub fn find_unmoved(key: Str) -> Unmoved {
  if Storage.get(:unsent, key) is not none { return Unmoved {} }
  text = Storage.get(:local, key) else return Unmoved {}
  album = json.try_decode<Album>(text) else return Unmoved { is_unreadable: true }
  Unmoved { album }
}

// Copies the text, even if it's damaged, unless `:unsent` has one already. Returns the album, if it
// was copied and can be read.
pub fn move(key: Str) -> Album? {
  text = try Storage.get(:local, key)
  if not Storage.set_if_unchanged(:unsent, key, none, text) { return none }
  album = try json.try_decode<Album>(text)
  make_old_tabs_warn(key, album)
  album
}

// A tab of the earlier release may still be open, and would go on saving where this one no longer
// looks. But a slot won't save over a field that it doesn't know, once a newer build's slot has
// saved anything, and that release then warns that it can't save. It doesn't know `edition`, which
// encoding the album again adds to its text. The rest is kept, in case of a rollback.
fn make_old_tabs_warn(key: Str, album: Album) { _ = Storage.set(:local, key, json.encode(album)) }
