// The album's right page, which shows the player's tree or one of the program's.
import ./drawing/drawing { Drawing }
import ./drawing/layout { Format }
import ./drawing/stains { PageMarks }
import ./frame { Frame }
import ./game/feedback
import ./game/game
import ./game/helping
import ./game/moves
import ./rules/words { Word }
import ./verdict { Stamp }
import ./wording

var format = window_format()

// The width is the one where style.css folds the album into a single column.
fn window_format() -> Format {
  if Window.matches_media("(max-width: 900px)") { :narrow } else { :wide }
}

task follow_window {
  loop {
    await Window.wait_for(["resize"])
    @format = window_format()
  }
}

pub view TreePage(candidate: Word?) {
  live is_mine = feedback.answer is none

  <div class="tree-page">
    <PageMarks seed={game.board.cousins[0]}/>
    <div class="caption"><Caption/></div>
    <Frame key={game.puzzle.key()} fills={@format is :wide}>
      <Drawing
        label={if @is_mine { "Your family tree" } else { "A finished family tree" }}
        cousins={game.board.cousins}
        trees={feedback.shown_trees}
        format={@format}
        linked_to={if @is_mine { candidate } else { none }}
        can_remove={@is_mine}
        on.remove={moves.remove_card(value)}
      />
    </Frame>
    if @is_mine and game.board.lost.is_empty() {
      <p class="pencil">"These are all the cards that survive. What were they copied from?"</p>
    }
    if @is_mine and game.family is some(family) {
      standing = game.puzzle.standing(family)
      <div class="stamp-corner"><Stamp key={standing} standing={standing}/></div>
    }
  </div>
}

view Caption() {
  if feedback.answer is some(answer) {
    <p>"One way to do it with {wording.lost_cards(answer.score())}"</p>
    <button class="small" autofocus on.click={feedback.hide_answer()}>"Back to my tree"</button>
  } else {
    if game.rare_answer is some(rare) {
      <p>"With rarer words, {wording.lost_cards(rare.score())} would do."</p>
      <button class="small" on.click={helping.give_answer(rare)}>"Show me"</button>
    }
    <button class="small" on.click={helping.give_answer(game.puzzle.solution)}>
      "Show the target’s tree"
    </button>
  }
}
