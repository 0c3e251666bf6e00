// The page's notices, questions and verdicts, and other words that are put together or used twice.
// Labels, and sentences that belong to one place on the page, are in the views.
import ./drawing/cousins { owner_of }
import ./drawing/slips { Slip }
import ./rules/advice { Hint, Tidying }
import ./rules/board { Board, Refusal }
import ./rules/family { Family }
import ./rules/help { Help }
import ./rules/keys
import ./rules/puzzle { Problem, Puzzle, fewest_cousins, most_cousins }
import ./rules/words { Word, distance, is_slip, word_size }

pub const unsaved = "Your latest cards aren’t saved, and will be lost when you leave."
pub const started_over = "A clean page. Undo brings the cards back."
pub const best_restored = "Your best tree is back in the album."
pub const undone = "Undone."
pub const changed_elsewhere = "Another tab has changed these cards. Have a look, and try again."
pub const give_up_today = "This gives up today’s streak. Look anyway?"

pub fn throw_away(leaf: Str) -> Text { "Throw away {keys.spaced(leaf)}?" }

// Such as "MALT, MILK and MINT".
fn listed(found: [Word]) -> Text {
  texts = found.map(word => word.text)
  if texts.size < 2 { return texts.join("") }
  "{texts[..texts.size - 1].join(", ")} and {texts[texts.size - 1]}"
}

pub fn lost_cards(count: Int) -> Text { count.with_noun("lost card", "lost cards") }

pub fn mark(help: Help) -> Text {
  if help.has_seen_answer { return "after seeing the answer" }
  if help.hinted.is_empty() {
    "unaided"
  } else {
    "with {help.hinted.size.with_noun("hint", "hints")}"
  }
}

// Such as "Grandmother’s Recipe Card, Sunday Loaf: 2 lost cards, target 2, unaided."
pub fn result(title: Str, puzzle: Puzzle, best: Family, help: Help?) -> Text {
  marked = if help is some(taken) { ", {mark(taken)}" } else { "" }
  "Grandmother’s Recipe Card, {title}: {lost_cards(best.score())}, target {puzzle.target()}{marked}."
}

pub fn not_a_word(typed: Str) -> Text {
  text = typed.trim().upper_ascii()
  if text.char_count() != word_size { return "Every card has a word of four letters." }
  "{text} isn’t in Grandmother’s dictionary."
}

pub fn refused(word: Word, refusal: Refusal, board: Board) -> Text {
  match refusal {
    :already_here => "{word.text} is in the album already. One card can serve many cousins."
    :no_neighbor => {
      nearest = board.cards().min_by(card => distance(card, word)) else panic("there are cousins")
      "{word.text} isn’t one slip from any card. It’s {distance(nearest, word)} letters from {nearest.text}."
    }
  }
}

pub fn added(word: Word, before: Board) -> Text {
  neighbors = before.cards().filter(card => is_slip(card, word))
  branches = before.trees().count(tree => neighbors.any(card => tree.has(card)))
  joins = if branches == 1 {
    ""
  } else if branches == before.trees().size {
    " The family is whole!"
  } else {
    " That joins {branches} branches!"
  }

  "{word.text} is one slip from {listed(neighbors)}.{joins}"
}

pub fn removed(word: Word) -> Text { "{word.text} is back in the tin." }

pub fn tidied(spare: [Word]) -> Text { "Tidied away: {listed(spare)}." }

pub fn hinted(hint: Hint, gives_answer: Bool) -> Text {
  match hint {
    :write(clue) if gives_answer =>
      "Try {clue.answer.text}, which is one slip from {clue.from.text}."
    :write(clue) => "Look again at {clue.from.text}. What about {clue.from.with_gap(clue.place)}? Ask again for the word."
    :tidy_up => "You have every card that you need, and some to spare."
    :nothing_better => "No everyday word would make this tree any smaller."
  }
}

// There's nothing to say until the tree is finished, or has cards to spare.
pub fn verdict(puzzle: Puzzle, family: Family?, tidying: Tidying) -> Text? {
  if family is none and tidying.spare.is_empty() { return none }
  var advice = List<Text>()
  if not tidying.spare.is_empty() {
    advice.push("The cousins are all joined. You don’t need {listed(tidying.spare)}.")
  }

  if tidying.under_way is not none {
    advice.push("A smaller tree is under way. Another hint goes on with it.")
  }

  if advice.is_empty() { finished(puzzle, try family) } else { advice.join(" ") }
}

fn finished(puzzle: Puzzle, family: Family) -> Text {
  joined = "Joined with {lost_cards(family.score())}"
  gap = (family.score() - puzzle.target()).abs()
  match puzzle.standing(family) {
    :over_target =>
      "{joined}, which is {gap} over the target. Could more cousins share an ancestor?"
    :on_target => "{joined}, right on target. Grandmother would be proud."
    :under_target => "{joined}, which is {gap} under the target. That one goes on the fridge."
  }
}

// Such as "A spot of jam on Cora’s MILK, and somebody wrote MINK."
pub fn story(slip: Slip, cousins: [Word]) -> Text {
  card = match owner_of(slip.from, cousins) {
    some(cousin) => "{cousin.first_name}’s {slip.from.text}"
    none => slip.from.text
  }

  copier = owner_of(slip.to, cousins)?.first_name else "somebody"
  "{slip.spill.excuse} on {card}, and {copier} wrote {slip.to.text}."
}

pub fn problem(found: Problem) -> Text {
  match found {
    :wrong_count => "A family needs from {fewest_cousins} to {most_cousins} words."
    :unknown(text) if text.char_count() != word_size => "{text} doesn’t have four letters."
    :unknown(text) => not_a_word(text)
    :repeated(word) => "Two cousins have {word.text}. Give each a different word."
    :unjoinable => "No chain of slips joins all of those words. Try changing the oddest one."
    :nothing_lost => "Those words are joined already, so there are no lost cards to find."
  }
}
