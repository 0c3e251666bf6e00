// A finished family tree, and its score. Every score on the page is read from one of these.
import ./tree { Tree }
import ./words { Word, has_no_repeats }

pub type Family { pub readonly cousins: List<Word>, pub readonly tree: Tree }
  claim @cousins.size > 0 and has_no_repeats(@cousins)
  claim every cousin in @cousins { @tree.has(cousin) }

// Returns none if a cousin is missing from the tree.
pub fn Family.of(cousins: [Word], take tree: Tree) -> Family? {
  proved require cousins.size > 0 and has_no_repeats(cousins)
  claim (result is not none) == every cousin in cousins { tree.has(cousin) }
  claim if result is some(family) { family.cousins == cousins and family.tree == tree }

  if not cousins.all(cousin => tree.has(cousin)) { return none }
  Family { cousins, tree }
}

// The cards that had to be invented. One that several cousins descend from is listed only once.
pub fn Family.lost_cards(self) -> List<Word> {
  claim every word in result { @tree.has(word) and not @cousins.has(word) }
  claim every card in @tree.cards { @cousins.has(card.word) or result.has(card.word) }
  claim has_no_repeats(result)

  var lost = List<Word>()
  for card in @tree.cards {
    if not @cousins.has(card.word) { lost.push(card.word) }
  }

  lost
}

pub fn Family.score(self) -> Int {
  claim result == @tree.cards.count(card => not @cousins.has(card.word))

  @lost_cards().size
}
