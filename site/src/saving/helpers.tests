// What the random sessions of failed saves and of damage share.
import json
import random
import test_tabs { BrowserTab }
import ../playing { is_drawn, saved_text, write }
import ../rules/album { Album }
import ../rules/recipes { recipes }

// Each of these is a slip from a cousin, in the first recipe and in the second.
pub const vocabularies: List<List<Text>> = [["MINK", "SILK", "HINT"], ["BEAT", "BOAT", "FEET"]]

pub fn write_or_remove(tab: BrowserTab, recipe: Int, edit rng: random.Rng) {
  word = rng.choice(vocabularies[recipe]) else panic("there are words")
  if is_drawn(tab, word) { tab.press_in("Remove {word}", "enter") } else { write(tab, word) }
}

pub fn stored_album(tab: BrowserTab) -> Album? { json.try_decode<Album>(try saved_text(tab)) }

// True if a reload would bring back just the cards that are on the page.
pub fn shows_what_is_saved(tab: BrowserTab, recipe: Int) -> Bool {
  lost = (stored_album(tab) else Album {}).attempt(recipes[recipe].key).lost
  vocabularies[recipe].all(word => is_drawn(tab, word) == lost.has(word))
}
