// The people who hold the surviving cards. The first word of a puzzle is Ada's, and so on.
import ../rules/words { Word }

pub table Cousin | first_name: Str | ink: Literal | slant: F64 {
  ada            | "Ada"           | "#23407c"    | -9.0
  bram           | "Bram"          | "#26221f"    | 2.0
  cora           | "Cora"          | "#1e5a45"    | -14.0
  dev            | "Dev"           | "#5b2a68"    | -4.0
  effie          | "Effie"         | "#17566e"    | 7.0
  felix          | "Felix"         | "#7a2530"    | -11.0
}

// Returns none for a lost card.
pub fn owner_of(word: Word, cousins: [Word]) -> Cousin? { Cousin.all.get(try cousins.find(word)) }
