import ./desk { CardForm, RecipeNote, Tally, Tools }
import ./game
import ./tree_page { TreePage }
import ./verdict { Story, Verdict }

view Page() {
  var typed = ""

  <main class="book light">
    <div class="notes-page">
      <header>
        <h1>"Grandmother’s Recipe Card"</h1>
        <p>
          "Each cousin swears by a different word. Somebody slipped, one letter at a time. "
          "Join them all with as few lost cards as you can."
        </p>
      </header>
      <RecipeNote/>
      <CardForm typed={edit @typed}/>
      <Tally/>
      <Verdict/>
      <Tools/>
      <Story/>
    </div>
    <TreePage candidate={game.candidate(@typed)}/>
  </main>
}
