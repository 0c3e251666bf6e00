// The album's left page, where the player reads the recipe and writes the lost cards.
import icons { Icon }
import ./game/feedback
import ./game/game
import ./game/helping
import ./game/moves
import ./rules/recipes { number_of }
import ./saving/saving
import ./verdict { Streak }
import ./wording

pub view RecipeNote(on.browse) {
  <section class="recipe" aria-label="The recipe">
    <header>
      <h2>
        if number_of(game.recipe.key) is some(number) { "{number}. " }
        {game.recipe.title}
      </h2>
      <button class="small" on.click={on.browse()}><Icon name={icons.archive}/>"Recipes"</button>
    </header>
    <p>
      "{game.recipe.before} "
      match game.family {
        some(family) => <strong>{family.tree.root().text}</strong>
        none => <span class="blot" role="img" aria-label="an unreadable word">"????"</span>
      }
      " {game.recipe.after}"
    </p>
    if game.is_daily { <footer><Streak/></footer> }
  </section>
}

pub view CardForm(edit typed: Text) {
  fn submit() {
    // The second half of a double click finds the field empty.
    if not @typed.is_blank() and moves.write_card(@typed) { @typed = "" }
    Window.focus("word")
  }

  <form class="card-form" on.submit={submit()}>
    <label for="word">"Write a lost card"</label>
    <input
      id="word"
      value={edit @typed}
      placeholder="····"
      autocomplete="off"
      autocapitalize="characters"
      spellcheck="false"
      aria-describedby="notice"
    />
    <button class="primary">"Paste it in"</button>
    <p id="notice" role="status" class.mistake={feedback.notice.is_mistake}>
      if feedback.notice.text.is_empty() {
        "Type a word that’s one letter away from any card."
      } else {
        {feedback.notice.text}
      }
    </p>
    // On a phone, the form is the one part of the page that stays in view.
    if saving.is_unsaved { <p class="alert danger" role="alert">{wording.unsaved}</p> }
  </form>
}

pub view Tally() {
  <dl class="tally">
    <div><dt>"Lost cards"</dt><dd>{game.board.lost.size}</dd></div>
    <div><dt>"Target"</dt><dd>{game.puzzle.target()}</dd></div>
    <div><dt>"Branches"</dt><dd>{game.trees.size}</dd></div>
    <div class="best">
      <dt>"Your best"</dt>
      <dd>
        if game.best is some(best) { {best.score()} } else { "–" }
      </dd>
      if game.best is not none and game.mark is some(help) {
        <dd class="mark">{wording.mark(help)}</dd>
      }
    </div>
  </dl>
}

pub view Tools() {
  <div class="tools">
    <button on.click={helping.give_hint()}><Icon name={icons.lightbulb}/>"Hint"</button>
    <button disabled={not moves.can_undo} on.click={moves.undo_move()}>
      <Icon name={icons.undo_2}/>"Undo"
    </button>
    <button disabled={game.board.lost.is_empty()} on.click={moves.start_over()}>
      <Icon name={icons.eraser}/>"Start over"
    </button>
    if game.best is some(best) and game.family?.score() != best.score() {
      <button on.click={moves.restore_best()}>
        <Icon name={icons.bookmark}/>"Back to my best"
      </button>
    }
  </div>
}
