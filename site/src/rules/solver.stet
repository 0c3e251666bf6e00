// Finds the family tree with the fewest lost cards. This is the Steiner tree problem, solved
// exactly by the Dreyfus-Wagner method: for each set of cousins and each word, work out the
// cheapest tree that joins them all. The search only proposes words. `Family` decides if they're a
// tree.
import ./family { Family }
import ./lineage { tree_around }
import ./words { Word, has_no_repeats, word_size }

// How a cheapest tree was made. A word is a position in the graph, and a set of cousins has one bit
// for each.
type Step = start | extend(from_word: Int) | merge(some_cousins: Int)
data Entry { cost: Int, step: Step }
data Graph { words: List<Word>, costs: List<Int>, neighbors: List<List<Int>> }

// More than any tree can cost.
fn Graph.unreachable(self) -> Int { @costs.sum() + 1 }

// Uses only words from the pool and the favorites, and returns none if they can't join the cousins.
// Among equally small trees, it picks one with the most favorites, and then with the fewest rare
// words among its other lost cards.
pub fn smallest_family(cousins: [Word], pool: [Word], favorites: [Word] = []) -> Family? {
  proved require has_no_repeats(cousins)
  claim if result is some(family) { family.cousins == cousins }
  claim if result is some(family) {
    every card in family.tree.cards {
      cousins.has(card.word) or pool.has(card.word) or favorites.has(card.word)
    }
  }

  first = try cousins.first()
  chosen = cousins + try cheapest_words(graph_of(cousins, pool, favorites), cousins.size)
  Family.of(cousins, tree_around(first, cousins, chosen))
    else panic("the search's words join the cousins")
}

// The cousins come first, so cousin n is word n.
fn graph_of(cousins: [Word], pool: [Word], favorites: [Word]) -> Graph {
  claim every word in result.words { cousins.has(word) or pool.has(word) or favorites.has(word) }

  // A rare word costs 1 extra. A favorite saves more than all of those, and a card costs more than
  // all of both, so each can only break ties. Large round numbers would slow a browser down.
  surcharges = pool.map(word => if word.is_everyday() { 0 } else { 1 })
  favorite_saving = surcharges.sum() + 1
  card_cost = (favorites.size + 1) * favorite_saving

  var costs = Map<Word, Int>()
  for word in cousins { costs[word] = 0 }
  for word in favorites { _ = costs.get_or_insert(word, card_cost - favorite_saving) }
  for at, word in pool { _ = costs.get_or_insert(word, card_cost + surcharges[at]) }
  words = costs.keys()
  Graph { neighbors: neighbors_of(words), words, costs: costs.values() }
}

// Two words are neighbors if they look the same with a gap in the same place.
fn neighbors_of(words: [Word]) -> List<List<Int>> {
  var alike = Map<Text, List<Int>>()
  for at, word in words {
    for place in 0..word_size { alike.get_or_insert(word.with_gap(place), []).push(at) }
  }

  var neighbors = List.filled(words.size, List<Int>())
  for _, group in alike {
    for at in group { neighbors[at].append(group.filter(other => other != at)) }
  }

  neighbors
}

fn cheapest_words(graph: Graph, cousin_count: Int) -> List<Word>? {
  claim if result is some(chosen) {
    every word in chosen { graph.words.has(word) }
  }

  // The last cousin is left out of the sets, and is the word where the whole tree is read off.
  last = cousin_count - 1
  if last == 0 { return [] }
  everyone = (1 << last) - 1
  var rows = List<List<Entry>>()
  for set in 0..=everyone {
    var row = merged_row(graph, rows, set)
    for cousin in 0..last {
      if set == 1 << cousin { row[cousin] = Entry { cost: 0, step: :start } }
    }

    spread(graph, edit row)
    rows.push(row)
  }

  if rows[everyone][last].cost == graph.unreachable() { return none }
  words_used(rows, everyone, last).map(at => graph.words[at])
}

// The cheapest trees that fork at each word, with some of the set on one side and the rest on the
// other.
fn merged_row(graph: Graph, rows: [List<Entry>], set: Int) -> List<Entry> {
  var row = List.filled(graph.words.size, Entry { cost: graph.unreachable(), step: :start })
  for part in 1..set {
    rest = set - part
    if part & set != part or part > rest { continue }
    for at, edit entry in row {
      // Both sides have paid for the word where they meet, but a shared card counts only once.
      cost = rows[part][at].cost + rows[rest][at].cost - graph.costs[at]
      if cost < entry.cost { entry = Entry { cost, step: :merge(part) } }
    }
  }

  row
}

// Extends each tree along chains of slips, until no word can be reached more cheaply.
fn spread(graph: Graph, edit row: [Entry]) {
  unreachable = graph.unreachable()
  var waiting = Deque<Int>()
  for at, entry in row {
    if entry.cost < unreachable { waiting.push_back(at) }
  }

  while waiting.pop_front() is some(at) {
    for next in graph.neighbors[at] {
      cost = row[at].cost + graph.costs[next]
      if cost < row[next].cost {
        row[next] = Entry { cost, step: :extend(at) }
        waiting.push_back(next)
      }
    }
  }
}

fn words_used(rows: [List<Entry>], set: Int, at: Int) -> List<Int> {
  match rows[set][at].step {
    :start => [at]
    :extend(from) => words_used(rows, set, from) + [at]
    :merge(part) => words_used(rows, part, at) + words_used(rows, set - part, at)
  }
}
