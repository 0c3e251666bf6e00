// The steps, readings and sentences that the page tests share.
import test_tabs { BrowserTab, css }

pub const show_tree = "Show the target’s tree"
pub const unsaved = "Your latest cards aren’t saved, and will be lost when you leave."
pub const unreadable = "Your saved album couldn’t be read, so this one starts empty."
pub const todays_recipe = css("dialog a", showing: "Today’s recipe")

// The daily of the date that a page test's clock starts on, and of the next.
pub const march_1 = "REAR-HEAR-NEWT-TEAL-PEAR"
pub const march_2 = "HARE-SAWS-PAYS-OARS-BATS"

pub fn write(tab: BrowserTab, spellings: Str) {
  for spelling in spellings.words() {
    tab.type("Write a lost card", spelling)
    tab.press("enter")
  }
}

// Asks for a hint until it gives a word, and writes that, this many times.
pub fn follow_hints(tab: BrowserTab, cards: Int) {
  for _ in 0..cards {
    tab.click("Hint")
    tab.click("Hint")
    write(tab, notice(tab)["Try ".size.."Try WORD".size])
  }
}

pub fn choose_recipe(tab: BrowserTab, number: Int) {
  tab.click("Recipes")
  tab.click(css("dialog li:nth-child({number}) a"))
}

// Opens the tin, and leaves it open.
pub fn throw_away_leaf(tab: BrowserTab, cousins: Str, answer: Str = "Throw it away") {
  tab.click("Recipes")
  tab.click("Throw away {cousins}")
  tab.click(answer)
}

// Presses Copy my result, and returns the lines that it copied.
pub fn copy_from(tab: BrowserTab) -> List<Text> {
  expect not tab.is_visible("Copied.")
  tab.click("Copy my result")
  expect tab.is_visible("Copied.")
  (tab.copied() else "").lines().map(line => Text(line))
}

pub fn title(tab: BrowserTab) -> Text { tab.texts(css(".recipe h2")).join("") }

pub fn streak(tab: BrowserTab) -> Text { tab.texts(css(".recipe .streak")).join("") }

pub fn notice(tab: BrowserTab) -> Text { tab.texts(css("#notice")).join("") }

pub fn alerts(tab: BrowserTab) -> List<Text> { tab.texts(css("[role=alert]")) }

// Lost cards, target and branches.
pub fn tally(tab: BrowserTab) -> Text { tab.texts(css(".tally dd"))[..3].join(" ") }

pub fn best(tab: BrowserTab) -> Text { tab.texts(css(".tally dd"))[3] }

// The best and its mark, such as "2 unaided".
pub fn marked_best(tab: BrowserTab) -> Text { tab.texts(css(".tally dd"))[3..].join(" ") }

pub fn stamp(tab: BrowserTab) -> Text { tab.texts(css(".stamp")).join("") }

pub fn is_drawn(tab: BrowserTab, word: Str) -> Bool { tab.count(css("[data-word={word}]")) == 1 }

// True if the album has just these cards, which are written as "MALT-SALT-MILK".
pub fn has_cards(tab: BrowserTab, key: Str) -> Bool {
  cards = key.split('-').list()
  tab.count(css("[data-word]")) == cards.size and cards.all(card => is_drawn(tab, card))
}

// True if the album shows just these links, which are written as "MALT-SALT SALT-SILT".
pub fn has_links(tab: BrowserTab, links: Str) -> Bool {
  expected = links.words().list()
  tab.count(css("[data-link]")) == expected.size
    and expected.all(link => tab.count(css("[data-link={link}]")) == 1)
}

// Looks in the tin at the first recipe's record and stamp.
pub fn first_record(tab: BrowserTab) -> Text {
  tab.click("Recipes")
  record = tab.texts(css("dialog li:nth-child(1) .record span")).join(" / ")
  tab.click("Close")
  record
}

// These two read a tin that's open.
pub fn listed_leaves(tab: BrowserTab) -> List<Text> { tab.texts(css(".leaves small")) }

pub fn leaf_records(tab: BrowserTab) -> List<Text> { tab.texts(css(".leaves .record")) }

// The tests have their own copy of this, so that they fail if the page looks anywhere else.
const album_key = "recipe-card"

pub fn saved_text(tab: BrowserTab) -> Text? { tab.stored(:unsent, album_key) }

// Saves the text as another tab would. A tab that's frozen doesn't hear of that.
pub fn store_album(tab: BrowserTab, text: Str?, is_heard: Bool = true) {
  tab.store(:unsent, album_key, text, is_heard: is_heard)
}

// Earlier releases kept the album in another area.
pub fn old_saved_text(tab: BrowserTab) -> Text? { tab.stored(:local, album_key) }

pub fn store_old_album(tab: BrowserTab, text: Str?) { tab.store(:local, album_key, text) }
