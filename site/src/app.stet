import widgets/dialog
import ./calendar
import ./desk { CardForm, RecipeNote, Tally, Tools }
import ./game/game
import ./rules/album { Album }
import ./saving/saving
import ./sharing { BrowserCopier, Copier, Sharing }
import ./tin { Tin }
import ./tree_page { TreePage }
import ./verdict { Story, Verdict }

with Copier = BrowserCopier {}

// Nothing is thrown away until the player has said yes.
claim before Album.throw_away(_, _) { dialog.confirm returned true }

view Page() {
  var typed = ""
  var is_browsing = false

  task clear_field {
    restart on game.puzzle.key()

    @typed = ""
  }

  fn open_tin() {
    calendar.look_at_clock()
    @is_browsing = true
  }

  <main class="book light">
    <div class="notes-page">
      <header>
        <h1>"Grandmother’s Recipe Card"</h1>
        <p>
          "Each cousin swears by a different word. Somebody slipped, one letter at a time. "
          "Join them all with as few lost cards as you can. A shared card counts once."
        </p>
      </header>
      if game.is_link_broken {
        <p class="alert warning" role="alert">
          "That link’s words don’t make a puzzle, so here is the first recipe."
        </p>
      }
      if calendar.is_day_unknown {
        <p class="alert warning" role="alert">
          "There’s no recipe for that day, so here is today’s."
        </p>
      }
      if saving.is_album_lost {
        <p class="alert warning" role="alert">
          "Your saved album couldn’t be read, so this one starts empty."
        </p>
      }
      <RecipeNote on.browse={open_tin()}/>
      <CardForm typed={edit @typed}/>
      <Tally/>
      <Verdict/>
      <Tools/>
      <Sharing/>
      <Story/>
    </div>
    <TreePage candidate={game.candidate(@typed)}/>
    if @is_browsing { <Tin on.close={@is_browsing = false}/> }
    <dialog.ConfirmDialog/>
  </main>
}
