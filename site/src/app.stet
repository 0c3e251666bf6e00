import ./album/album { Album }
import ./album/stains { PageMarks }
import ./desk { CardForm, RecipeNote, Tally, Tools, Verdict }
import ./game

view Page() {
  var typed = ""

  <main class="book light">
    <div class="notes-page">
      <header>
        <h1>"Grandmother’s Recipe Card"</h1>
        <p>
          "Each cousin swears by a different word. Somebody slipped, one letter at a time. "
          "Join them all with as few lost cards as you can."
        </p>
      </header>
      <RecipeNote/>
      <CardForm typed={edit @typed}/>
      <Tally/>
      <Verdict/>
      <Tools/>
    </div>
    <div class="tree-page">
      <PageMarks seed={game.board.cousins[0]}/>
      <Album
        label="Your family tree"
        cousins={game.board.cousins}
        trees={game.trees}
        format={:wide}
        linked_to={game.candidate(@typed)}
        can_remove={true}
        on.remove={game.remove_card(value)}
      />
    </div>
  </main>
}
