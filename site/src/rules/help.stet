// The help that a player has taken on a set of cousins.
import json { Json }
import ./words { Word }

// `hinted` has the words that hints have pointed to, so a gap and its word are one hint.
pub data Help { hinted: Set<Text> = Set(), has_seen_answer: Bool = false }
Help is Json

pub fn Help.add(edit self, more: Help) {
  claim every word: Text {
    @hinted.has(word) == (old @hinted.has(word) or more.hinted.has(word))
  }

  claim @has_seen_answer == (old @has_seen_answer or more.has_seen_answer)

  @hinted.add_all(more.hinted)
  @has_seen_answer = @has_seen_answer or more.has_seen_answer
}

// Names a set of cousins, whatever order they come in.
pub fn set_key(cousins: [Word]) -> Text { cousins.map(word => word.text).sorted().join("-") }
