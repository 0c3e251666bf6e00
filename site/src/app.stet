import ./album/album { Album }
import ./rules/puzzle { Puzzle }
import ./rules/recipes { recipes }

var puzzle = Puzzle.read(recipes[0].key) catch _ { panic("the first recipe is a puzzle") }

view Page() {
  <main class="book light">
    <section class="notes-page"><h1>"Grandmother’s Recipe Card"</h1></section>
    <section class="tree-page">
      <Album
        label="The family tree"
        cousins={@puzzle.cousins()}
        trees={[@puzzle.solution.tree]}
        format={:wide}
      />
    </section>
  </main>
}
