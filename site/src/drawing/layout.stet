// Where each card goes on the album's page. Every leaf of a tree gets a column of its own, and each
// card sits over the middle of its copies, so cards can't overlap and links can't cross.
import ../rules/tree { Tree }
import ../rules/words { Word }

pub const card_width = 148.0
pub const card_height = 84.0
const row_pitch = 146.0
const least_column_pitch = 176.0
const most_column_pitch = 250.0
const margin = 26.0

// A wide page keeps its shape, and the cards shrink to fit. A narrow one grows downward.
pub table Format | width: F64 | least_height: F64 | largest_scale: F64 {
  wide           | 960.0      | 780.0             | 1.2
  narrow         | 500.0      | 220.0             | 0.9
}

const narrow_columns = 3

// A point is measured from the middle of the page, before scaling.
pub data Point { x: F64, y: F64 }
pub data Spot { word: Word, at: Point }
pub data Link { from: Spot, to: Spot }
pub data Sheet { width: F64, height: F64, scale: F64, spots: List<Spot>, links: List<Link> }

// Trees stand side by side on shelves, and a shelf that's full starts another below it.
data Shelf { trees: List<Tree> = [], columns: Int = 0, rows: Int = 0 }

pub fn lay_out(trees: [Tree], format: Format) -> Sheet {
  shelves = best_shelves(trees, format)
  scale = scale_for(shelves, format)
  room = (format.width - 2.0 * margin) / scale
  var spots = List<Spot>(), links = List<Link>()
  var top = -height_of(shelves) / 2.0
  for shelf in shelves {
    pitch = min(room / F64(shelf.columns), most_column_pitch)
    var left = -pitch * F64(shelf.columns) / 2.0
    for tree in shelf.trees {
      // Trees are lined up by their feet, so ancestors rise above the cousins.
      corner = Point { x: left, y: top + F64(shelf.rows - tree.generations()) * row_pitch }
      placed = place(tree, corner, pitch)
      links.append(links_of(tree, placed))
      spots.append(placed)
      left += pitch * F64(leaf_count(tree, 0))
    }

    top += F64(shelf.rows) * row_pitch
  }

  height = max(format.least_height, (height_of(shelves) * scale + 2.0 * margin).floor())
  Sheet { width: format.width, height, scale, spots, links }
}

// On a wide page, a second shelf is only used if it lets the cards be a good deal larger.
fn best_shelves(trees: [Tree], format: Format) -> List<Shelf> {
  if format is :narrow { return shelve(trees, narrow_columns) }
  all_columns = trees.sum(tree => leaf_count(tree, 0))
  var best = shelve(trees, all_columns)
  for columns in reverse 1..all_columns {
    shelves = shelve(trees, columns)
    if scale_for(shelves, format) > 1.45 * scale_for(best, format) { best = shelves }
  }

  best
}

fn shelve(trees: [Tree], most_columns: Int) -> List<Shelf> {
  var shelves = List<Shelf>()
  for tree in trees {
    columns = leaf_count(tree, 0)
    fits = shelves.last() is some(last) and last.columns + columns <= most_columns
    if not fits { shelves.push(Shelf {}) }
    edit shelf = shelves[shelves.size - 1]
    shelf.trees.push(tree)
    shelf.columns += columns
    shelf.rows = max(shelf.rows, tree.generations())
  }

  shelves
}

fn scale_for(shelves: [Shelf], format: Format) -> F64 {
  columns = shelves.map(shelf => shelf.columns).max() else panic("there are cousins")
  across =
    min((format.width - 2.0 * margin) / (F64(columns) * least_column_pitch), format.largest_scale)
  match format {
    :wide => min(across, (format.least_height - 2.0 * margin) / height_of(shelves))
    :narrow => across
  }
}

fn height_of(shelves: [Shelf]) -> F64 { F64(shelves.sum(shelf => shelf.rows)) * row_pitch }

fn leaf_count(tree: Tree, at: Int) -> Int {
  max(1, tree.copies_of(at).sum(child => leaf_count(tree, child)))
}

// Returns a spot for each card, in the tree's order. A card's source always comes before it.
fn place(tree: Tree, corner: Point, pitch: F64) -> List<Spot> {
  var first_columns = List.filled(tree.cards.size, 0)
  var spots = List<Spot>()
  for at, card in tree.cards {
    var next_column = first_columns[at]
    for child in tree.copies_of(at) {
      first_columns[child] = next_column
      next_column += leaf_count(tree, child)
    }

    column = F64(first_columns[at]) + F64(leaf_count(tree, at)) / 2.0
    row = F64(tree.generation(at)) + 0.5
    middle = Point { x: corner.x + column * pitch, y: corner.y + row * row_pitch }
    spots.push(Spot { word: card.word, at: middle })
  }

  spots
}

fn links_of(tree: Tree, spots: [Spot]) -> List<Link> {
  var links = List<Link>()
  for at, card in tree.cards {
    if card.source is some(source) { links.push(Link { from: spots[source], to: spots[at] }) }
  }

  links
}
