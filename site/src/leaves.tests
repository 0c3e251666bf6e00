// The tin's loose leaves. The clock starts on 1 March 2027, at 09:00.
import test_tabs { BrowserTab, css, open_blank_tab, open_tab, wait }
import ./playing { has_cards, write }

with test_tabs

const heading = "Loose leaves"

fn play(tab: BrowserTab, key: Str, spellings: Str) {
  tab.visit("/?cousins={key}")
  write(tab, spellings)
}

fn listed(tab: BrowserTab) -> List<Text> { tab.texts(css(".leaves small")) }

fn records(tab: BrowserTab) -> List<Text> { tab.texts(css(".leaves .record")) }

test "a move makes a leaf, which shows its record with no stamp, and opens with its cards" {
  tab = open_tab("/?cousins=COLD-CORD-WARM")
  tab.click("Recipes")
  expect not tab.is_visible(heading)
  tab.click("Close")
  write(tab, "word")
  tab.click("Recipes")
  expect tab.texts(css("dialog > :last-child h3")) == [heading]
  expect listed(tab) == ["COLD CORD WARM"] and records(tab) == ["Begun"]
  tab.click("Close")
  write(tab, "worm")
  tab.visit("/")
  tab.click("Recipes")
  expect records(tab) == ["2 lost cards, unaided"] and tab.count(css("dialog .stamp")) == 0
  tab.click(css(".leaves a"))
  expect has_cards(tab, "COLD-CORD-WARM-WORD-WORM") and tab.count(css("dialog")) == 0
}

test "help alone makes no leaf, but a move does, even if it's undone" {
  tab = open_tab("/?cousins=FISH-CAKE-SOUP")
  tab.click("Hint")
  play(tab, "COLD-CORD-WARM", "word")
  tab.click("Undo")
  tab.click("Recipes")
  expect listed(tab) == ["COLD CORD WARM"] and records(tab) == ["Begun"]
}

test "leaves are in alphabetical order, without the recipes or the dailies, however old" {
  tab = open_blank_tab()
  play(tab, "FISH-CAKE-SOUP", "dish")
  play(tab, "COLD-CORD-WARM", "word")
  play(tab, "BOOT-BEAN-BEET", "beat")
  play(tab, "BEET-BEAN-BOOT", "beat")
  tab.visit("/?day=today")
  write(tab, "peat")
  wait(24h * each(0, 8))
  tab.click("Recipes")
  expect listed(tab) == ["BOOT BEAN BEET", "COLD CORD WARM", "FISH CAKE SOUP"]
}

test "tomorrow's cousins are a leaf until midnight, and then they're today's recipe" {
  tab = open_tab("/?cousins=HARE-SAWS-PAYS-OARS-BATS")
  write(tab, "bars")
  tab.click("Recipes")
  expect listed(tab) == ["HARE SAWS PAYS OARS BATS"]
  wait(15h + 1m)
  expect not tab.is_visible(heading) and tab.texts(css("nav a:first-child .record")) == ["Begun"]
}

test "an album from before the marks lists its leaves, and not an entry that can't be read" {
  attempt = `{"lost":["WORD","WORM"],"best":["WORD","WORM"]}`
  tab = open_blank_tab()
  tab.store(
    :local,
    "recipe-card",
    `{"attempts":{"COLD-CORD-WARM":` + attempt + `,"XQZT-CAT":` + attempt + "}}",
  )
  tab.visit("/")
  tab.click("Recipes")
  expect listed(tab) == ["COLD CORD WARM"] and records(tab) == ["2 lost cards"]
}
