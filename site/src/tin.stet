// The recipe tin, where the player picks a puzzle.
import icons { Icon }
import widgets/dialog
import ./game
import ./rules/recipes { Recipe, recipes }
import ./rules/puzzle { Puzzle }
import ./verdict { Stamp }
import ./wording

pub view Tin(on.close) {
  <dialog.Dialog class="tin" aria-label="The recipe tin" on.close={on.close()}>
    <header>
      <h2>"The recipe tin"</h2>
      <button class="icon" aria-label="Close" on.click={on.close()}><Icon name={icons.x}/></button>
    </header>
    <ol>
      for index, recipe in recipes key index {
        <li><Divider number={index + 1} recipe={recipe} on.open={on.close()}/></li>
      }
    </ol>
  </dialog.Dialog>
}

view Divider(number: Int, recipe: Recipe, on.open) {
  <a
    href={game.link_to(recipe.key)}
    aria-current={if recipe.key == game.puzzle.key() { "page" }}
    on.click={on.open()}
  >
    <strong>"{number}. {recipe.title}"</strong>
    <small>{recipe.key.replace("-", " ")}</small>
    <span class="record"><Record key_text={recipe.key}/></span>
  </a>
}

// A puzzle is only solved here if it has been played, which keeps the tin quick to open.
view Record(key_text: Str) {
  live puzzle = if game.has_played(key_text) { Puzzle.try_read(key_text) } else { none }

  if @puzzle is some(played) {
    if game.best_for(played) is some(best) {
      <span>{wording.lost_cards(best.score())}</span>
      <Stamp standing={played.standing(best)}/>
    } else {
      "Begun"
    }
  }
}
