// The help that a player has taken on a set of cousins.
import json { Json }

// `hinted` has the words that hints have pointed to, so a gap and its word are one hint.
pub data Help { hinted: Set<Text> = Set(), has_seen_answer: Bool = false }
Help is Json

pub fn Help.add(edit self, more: Help) {
  claim is_sum(self, old self, more)

  @hinted.add_all(more.hinted)
  @has_seen_answer = @has_seen_answer or more.has_seen_answer
}

pub spec fn is_sum(total: Help, earlier: Help, more: Help) -> Bool {
  total.has_seen_answer == (earlier.has_seen_answer or more.has_seen_answer) and every word: Text {
    total.hinted.has(word) == (earlier.hinted.has(word) or more.hinted.has(word))
  }
}

pub fn Help.has_all_of(self, other: Help) -> Bool {
  claim result == @includes(other)

  (@has_seen_answer or not other.has_seen_answer) and other.hinted.all(word => @hinted.has(word))
}

pub spec fn Help.includes(self, other: Help) -> Bool {
  (@has_seen_answer or not other.has_seen_answer)
    and every word in other.hinted { @hinted.has(word) }
}
