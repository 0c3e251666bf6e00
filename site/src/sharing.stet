// Copies the player's best, to send to a friend.
import browser { window }
import icons { Icon }
import ./game/game
import ./wording

// The clipboard is behind a port, so that a test can have it refuse.
pub port Copier {
  put(text: Str) within forever -> copied | refused
}

pub data BrowserCopier {}

pub BrowserCopier is Copier {
  fn put(self, text: Str) -> Copier.put {
    if await Clipboard.write(text) { :copied } else { :refused }
  }
}

type Outcome = untried | copied | refused(Text)

pub view Sharing() {
  if game.best is some(best) {
    summary = wording.result(game.recipe.title, game.puzzle, best, game.mark)

    // The key takes "Copied." away when there's something else to copy.
    <CopyButton key="{summary} {game.link}" summary={summary}/>
  }
}

view CopyButton(summary: Str) {
  var outcome = Outcome.untried

  action copy_result() {
    skip if running

    text = "{summary}\n{window.location.origin}{window.location.pathname}{game.link}"
    @outcome = if await Copier.put(text) is :copied { :copied } else { :refused(text) }
  }

  <div class="sharing">
    <button on.click={copy_result()}><Icon name={icons.clipboard_copy}/>"Copy my result"</button>
    <p role="status">
      match @outcome {
        :untried => ""
        :copied => "Copied."
        :refused(_) => "The browser wouldn’t, so here it is to copy."
      }
    </p>
    if @outcome is :refused(text) { <blockquote>{text}</blockquote> }
  </div>
}
