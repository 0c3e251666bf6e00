// What the album has to say about the player's tree.
import icons { Icon }
import ./calendar
import ./drawing/slips { Slip }
import ./game/feedback
import ./game/game
import ./game/moves
import ./rules/puzzle { Standing }
import ./rules/recipes { next_after }
import ./rules/streak { streak_on }
import ./saving/saving
import ./wording

pub view Verdict() {
  <div class="verdict" aria-live="polite">
    if wording.verdict(game.puzzle, game.family, game.tidying) is some(verdict) {
      <p>{verdict}</p>
      if not game.tidying.spare.is_empty() {
        <button on.click={moves.tidy_up()}>"Tidy up"</button>
      } else if next_after(game.recipe.key) is some(next) {
        <a class="button primary" href={game.link_to(next.key)}>"Next recipe"</a>
      }
    }
  </div>
}

pub view Stamp(standing: Standing) {
  <span class="stamp {standing.name}">{standing.label}</span>
}

live streak = streak_on(calendar.today, saving.album.kept_days)

pub view Streak() {
  <span class="streak" class.unlit={@streak == 0}>
    <Icon name={icons.flame}/>"Streak: {@streak.with_noun("day", "days")}"
  </span>
}

// Every link of the tree that's on show, in words.
pub view Story() {
  live slips =
    feedback.shown_trees.flat_map(tree => tree.links()).map(((from, to)) => Slip(from, to))

  if not @slips.is_empty() {
    <section class="story">
      <h2>"How it went wrong"</h2>
      <ul>
        for slip in @slips key slip.to.text {
          <li style.color={slip.spill.color}>
            <span>{wording.story(slip, game.board.cousins)}</span>
          </li>
        }
      </ul>
    </section>
  }
}
