// The album's right page, which shows the player's tree or one of the program's.
import ./album/album { Album }
import ./album/stains { PageMarks }
import ./game
import ./rules/words { Word }
import ./verdict { Stamp }
import ./wording

pub view TreePage(candidate: Word?) {
  live is_mine = game.answer is none

  <div class="tree-page">
    <PageMarks seed={game.board.cousins[0]}/>
    <div class="caption"><Caption/></div>
    <Album
      label={if @is_mine { "Your family tree" } else { "A finished family tree" }}
      cousins={game.board.cousins}
      trees={game.shown_trees}
      format={:wide}
      linked_to={if @is_mine { candidate } else { none }}
      can_remove={@is_mine}
      on.remove={game.remove_card(value)}
    />
    if @is_mine and game.family is some(family) {
      standing = game.puzzle.standing(family)
      <div class="stamp-corner"><Stamp key={standing} standing={standing}/></div>
    }
  </div>
}

view Caption() {
  if game.answer is some(answer) {
    <p>"One way to do it with {wording.lost_cards(answer.score())}"</p>
    <button class="small" autofocus on.click={game.hide_answer()}>"Back to my tree"</button>
  } else {
    if game.rare_answer is some(rare) {
      <p>"With rarer words, {wording.lost_cards(rare.score())} would do."</p>
      <button class="small" on.click={game.show_answer(rare)}>"Show me"</button>
    }
    <button class="small" on.click={game.show_answer(game.puzzle.solution)}>
      "Show the target’s tree"
    </button>
  }
}
