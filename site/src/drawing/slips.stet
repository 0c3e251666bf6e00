// The story of each slip. Something was spilled on one letter of a card, and whoever copied the
// card had to guess what was underneath.
import ../rules/words { Word, changed_place }
import ./quirks { pick }

pub table Spill | color: Literal | excuse: Str {
  jam           | "#c22f45"      | "A spot of jam"
  tea           | "#a5691f"      | "A splash of tea"
  butter        | "#e0a800"      | "A buttery thumb"
  cocoa         | "#6b3d25"      | "A drip of cocoa"
  plum          | "#7d3c8c"      | "A squashed plum"
  pesto         | "#5f8a2a"      | "A fleck of pesto"
}

pub data Slip { from: Word, to: Word, place: Int, spill: Spill }

// The spill belongs to the letter, so two copies that misread it blame the same stain.
pub fn Slip.new(from: Word, to: Word) -> Slip {
  place = changed_place(from, to) else panic("a link is a slip")
  Slip { from, to, place, spill: Spill.all[pick(from, 40 + place, Spill.all.size)] }
}

pub fn Slip.was(self) -> Text { @from.letter(@place) }

pub fn Slip.became(self) -> Text { @to.letter(@place) }
