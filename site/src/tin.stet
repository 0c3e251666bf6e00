// The recipe tin, where the player picks a puzzle.
import icons { Icon }
import router
import time { Date }
import widgets/dialog
import ./calendar
import ./game/game
import ./rules/daily
import ./rules/keys
import ./rules/leaves { leaves_in }
import ./rules/puzzle { Puzzle, standing_of }
import ./rules/recipes { recipes }
import ./rules/surprise { surprise }
import ./saving/saving
import ./verdict { Stamp, Streak }
import ./wording

pub view Tin(on.close) {
  <dialog.Dialog class="tin" aria-label="The recipe tin" on.close={on.close()}>
    <header>
      <h2>"The recipe tin"</h2>
      <Streak/>
      <button id="close-tin" class="icon" aria-label="Close" on.click={on.close()}>
        <Icon name={icons.x}/>
      </button>
    </header>
    <Dailies on.open={on.close()}/>
    <ol>
      for index, recipe in recipes key index {
        <li>
          <Divider
            title="{index + 1}. {recipe.title}"
            key_text={recipe.key}
            target={recipe.target}
            link={game.link_to(recipe.key)}
            on.open={on.close()}
          />
        </li>
      }
    </ol>
    <OwnFamily on.open={on.close()}/>
    <LooseLeaves on.open={on.close()}/>
    // The tin covers the warning that's under the field.
    if saving.is_unsaved { <p class="alert danger" role="alert">{wording.unsaved}</p> }
  </dialog.Dialog>
}

view Dailies(on.open) {
  // A link only knows the date when it was drawn, so it's just followed to open another tab.
  fn open(press: PointerEvent, date: Date?) {
    if not (press.ctrl or press.meta or press.shift or press.alt) {
      press.prevent_default()
      calendar.open(date)
    }

    on.open()
  }

  <nav aria-label="Daily recipes">
    <Divider
      title="Today’s recipe"
      key_text={daily.key_for(calendar.today)}
      target={daily.target_for(calendar.today)}
      link="?day=today"
      on.open={open(value, none)}
    />
    for date in daily.days_before(calendar.today) key date.day_number() {
      recipe = daily.recipe_on(date)
      <Divider
        title={recipe.title}
        key_text={recipe.key}
        target={recipe.target}
        link={calendar.link_to(date)}
        on.open={open(value, date)}
      />
    }
  </nav>
}

view LooseLeaves(on.open) {
  live leaves = leaves_in(saving.album, calendar.today)

  action throw_away(leaf: Text) {
    skip if running

    if not await dialog.confirm(
      wording.throw_away(leaf),
      accept: "Throw it away",
      decline: "Keep it",
      is_destructive: true,
    ) {
      return
    }

    await saving.throw_away(leaf)

    // The button that had the focus has gone with its leaf.
    neighbor = @leaves.first_where(other => other > leaf) else @leaves.last()
    Window.focus(if neighbor is some(other) { "throw-{other}" } else { "close-tin" })
  }

  if not @leaves.is_empty() {
    <section class="leaves" aria-labelledby="leaves-heading">
      <h3 id="leaves-heading">"Loose leaves"</h3>
      <ul>
        for leaf in @leaves {
          <li>
            <Divider key_text={leaf} link={game.link_to(leaf)} on.open={on.open()}/>
            <button
              id="throw-{leaf}"
              class="small"
              aria-label="Throw away {keys.spaced(leaf)}"
              on.click={throw_away(leaf)}
            >
              "Throw away"
            </button>
          </li>
        }
      </ul>
    </section>
  }
}

// A leaf has no title, and no target to be stamped against.
view Divider(
  title: Str? = none,
  key_text: Str,
  target: Int? = none,
  link: Href,
  on.open: PointerEvent,
) {
  <a
    href={link}
    aria-current={if key_text == game.puzzle.key() { "page" }}
    on.click={on.open(event)}
  >
    if title is some(text) { <strong>{text}</strong> }
    <small>{keys.spaced(key_text)}</small>
    <span class="record"><Record key_text={key_text} target={target}/></span>
  </a>
}

view Record(key_text: Str, target: Int?) {
  attempt = saving.album.attempts.get(key_text) else return
  cousins = keys.cousins_in(key_text) else panic("the tin only lists puzzles' keys")

  if attempt.best_family(cousins) is some(best) {
    <span>
      {wording.lost_cards(best.score())}
      if attempt.mark is some(help) { ", {wording.mark(help)}" }
    </span>
    if target is some(score) { <Stamp standing={standing_of(best, score)}/> }
  } else {
    "Begun"
  }
}

view OwnFamily(on.open) {
  var typed = ""
  var problem = ""

  fn open(puzzle: Puzzle) {
    router.push(game.link_to(puzzle.key()))
    on.open()
  }

  fn submit() {
    puzzle = Puzzle.read(@typed) catch found {
      @problem = wording.problem(found)
      return
    }

    open(puzzle)
  }

  <form on.submit={submit()}>
    <label for="cousins">"Or start a family of your own"</label>
    <input
      id="cousins"
      value={edit @typed}
      on.input={@problem = ""}
      placeholder="FISH CAKE SOUP"
      autocomplete="off"
      autocapitalize="characters"
      spellcheck="false"
      aria-describedby="problem"
    />
    <button class="primary">"Open it"</button>
    <button type="button" on.click={open(surprise(Random.below(1_000_000_000)))}>
      <Icon name={icons.dices}/>"Surprise me"
    </button>
    <p id="problem" role="status" class.mistake={not @problem.is_empty()}>
      if @problem.is_empty() {
        "Give three to six words of four letters. You can send the page’s address to a friend."
      } else {
        {@problem}
      }
    </p>
  </form>
}
