// What the page says when a save fails.
import random
import test_tabs { BrowserTab, open_tab }
import ../playing {
  best, choose_recipe, is_drawn, marked_best, saved_text, show_tree, tally, unsaved, write,
}
import ../rules/recipes { recipes }
import ./helpers { shows_what_is_saved, vocabularies, write_or_remove }

with test_tabs

test "the game goes on when storage is full" {
  tab = open_tab("/")
  tab.set_storage_full(true)
  write(tab, "mink silk")
  expect tally(tab) == "2 2 1"
}

test "a failed save is warned of on every puzzle, until a save succeeds" {
  tab = open_tab("/")
  tab.set_storage_full(true)
  expect not tab.is_visible(unsaved)
  for word in ["mink", "silk"] {
    write(tab, word)
    expect tab.is_visible(unsaved) and not tab.is_visible("Dismiss")
  }

  choose_recipe(tab, 2)
  expect tab.is_visible("2. Winter Soup") and tab.is_visible(unsaved)
  choose_recipe(tab, 1)
  tab.set_storage_full(false)
  expect tab.is_visible(unsaved)
  write(tab, "hint")
  expect not tab.is_visible(unsaved)
  tab.reload()
  expect tally(tab) == "3 2 1" and best(tab) == "2"
}

test "a tab that can't save because another has keeps the warning, and spares the other's cards" {
  first = open_tab("/")
  first.set_storage_full(true)
  write(first, "mink")
  first.set_storage_full(false)
  second = open_tab("/?cousins=BEET-BEAN-BOOT")
  write(second, "beat")
  write(first, "silk")
  expect tally(first) == "2 2 1" and first.is_visible(unsaved) and not second.is_visible(unsaved)
  second.reload()
  expect tally(second) == "1 2 2"
}

test "help that can't be saved is warned of, still counts, and is saved with the next move" {
  (help, mark) = each(("Hint", "with 1 hint"), (show_tree, "after seeing the answer"))
  tab = open_tab("/")
  tab.set_storage_full(true)
  tab.click(help)
  expect tab.is_visible(unsaved)
  tab.set_storage_full(false)
  write(tab, "mink")
  expect not tab.is_visible(unsaved)
  tab.reload()
  write(tab, "silk")
  expect marked_best(tab) == "2 {mark}"
}

test "a tab that can't save because another has still counts the other's help" {
  first = open_tab("/")
  first.set_storage_full(true)
  write(first, "mink")
  first.set_storage_full(false)
  open_tab("/").click(show_tree)
  theirs = saved_text(first)
  write(first, "silk")
  expect marked_best(first) == "2 after seeing the answer"
  expect first.is_visible(unsaved) and saved_text(first) == theirs
}

type Step = move | hint | fill_or_free | change_recipe | move_in_other_tab | reload

const steps: List<Step> = Step.all + List.filled(4, Step.move) + [Step.fill_or_free]

// A tab is overtaken when another one saves while it has cards that aren't saved.
data Session { recipe: Int = 0, is_full: Bool = false, is_overtaken: Bool = false }

fn Session.take_step(edit self, tab: BrowserTab, edit rng: random.Rng) {
  (was_warned, was_saved) = (tab.is_visible(unsaved), saved_text(tab))
  step = rng.choice(steps) else panic("there are steps")
  match step {
    :move => {
      if tab.is_enabled("Undo") and rng.below(3) == 0 {
        tab.click("Undo")
      } else {
        write_or_remove(tab, @recipe, edit rng)
      }

      if @is_overtaken {
        expect tab.is_visible(unsaved) and saved_text(tab) == was_saved
      } else if not @is_full {
        expect not tab.is_visible(unsaved)
      }
    }
    :hint => {
      cards = vocabularies[@recipe].filter(word => is_drawn(tab, word))
      tab.click("Hint")
      expect vocabularies[@recipe].filter(word => is_drawn(tab, word)) == cards
      if @is_overtaken {
        expect tab.is_visible(unsaved) and saved_text(tab) == was_saved
      }
    }
    :fill_or_free => {
      @is_full = not @is_full
      tab.set_storage_full(@is_full)
    }
    :change_recipe => {
      @recipe = 1 - @recipe
      choose_recipe(tab, @recipe + 1)
    }
    :move_in_other_tab => if not @is_full and not @is_overtaken {
      recipe = rng.below(2)
      other = open_tab("/?cousins={recipes[recipe].key}")
      write_or_remove(other, recipe, edit rng)
      other.close()
      @is_overtaken = was_warned
    }
    :reload => {
      tab.reload()
      @is_overtaken = false
      expect not tab.is_visible(unsaved)
    }
  }

  if step is not :move | :hint | :reload { expect tab.is_visible(unsaved) == was_warned }
}

test "whenever the cards on the page aren't the ones that are saved, the page says so" {
  set_time_limit(120s)
  var rng = random.new(each(0..8)), session = Session {}
  tab = open_tab("/")
  for _ in 0..40 {
    session.take_step(tab, edit rng)
    expect shows_what_is_saved(tab, session.recipe) or tab.is_visible(unsaved)
  }
}
