import random
import ../rules/board { Board }
import ../rules/helpers { list, meddle }
import ../rules/words

fn sheet_of(cousins: Str, lost: Str, format: Format = :wide) -> Sheet {
  lay_out(Board(list(cousins), lost: list(lost)).trees(), format)
}

fn spots(sheet: Sheet) -> List<Text> {
  sheet.spots.map(spot => "{spot.word.text} {spot.at.x.to_fixed(0)},{spot.at.y.to_fixed(0)}")
}

test "an ancestor sits over the middle of its copies" {
  sheet = sheet_of("BAKE CARE COKE", "CAKE")
  expect spots(sheet) == ["CAKE 0,-73", "BAKE -250,73", "CARE 0,73", "COKE 250,73"]
}

test "cousins start in one row, or in two on a narrow page" {
  cousins = "DUCK CAKE CORN LOVE MICE PORT"
  expect sheet_of(cousins, "").spots.all(spot => spot.at.y == 0.0)
  expect sheet_of(cousins, "", format: :narrow).spots.count(spot => spot.at.y > 0.0) == 3
}

test "cards stay on the page and apart, and links stay whole" (
  seed: u32,
  steps: u8,
  format: Format,
) {
  var rng = random.new(seed), board = Board(list("RICE KALE MILK PIKE WIRE"))
  meddle(edit board, words.everyday(), Int(steps) % 50, edit rng)
  sheet = lay_out(board.trees(), format)
  expect sheet.spots.size == board.cards().size
  expect sheet.links.map(link => (link.from.word, link.to.word))
    == board.trees().flat_map(tree => tree.links())
  expect sheet.links.all(link => sheet.spots.has(link.from) and sheet.spots.has(link.to))
  for at, spot in sheet.spots {
    expect (spot.at.x.abs() + card_width / 2.0) * sheet.scale < sheet.width / 2.0
    expect (spot.at.y.abs() + card_height / 2.0) * sheet.scale < sheet.height / 2.0
    for other in sheet.spots[..at] {
      expect (spot.at.x - other.at.x).abs() > card_width
        or (spot.at.y - other.at.y).abs() > card_height
    }
  }
}
