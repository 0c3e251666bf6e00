// Steps and readings that the page tests share.
import test_tabs { BrowserTab, css }

pub fn write(tab: BrowserTab, spellings: Str) {
  for spelling in spellings.words() {
    tab.type("Write a lost card", spelling)
    tab.press("enter")
  }
}

pub fn notice(tab: BrowserTab) -> Text { tab.texts(css("#notice")).join("") }

// Lost cards, target and branches.
pub fn tally(tab: BrowserTab) -> Text { tab.texts(css(".tally dd"))[..3].join(" ") }

pub fn best(tab: BrowserTab) -> Text { tab.texts(css(".tally dd"))[3] }

// The best and its mark, such as "2 unaided".
pub fn marked_best(tab: BrowserTab) -> Text { tab.texts(css(".tally dd"))[3..].join(" ") }

// True if the album shows just these links, which are written as "MALT-SALT SALT-SILT".
pub fn has_links(tab: BrowserTab, links: Str) -> Bool {
  expected = links.words().list()
  tab.count(css("[data-link]")) == expected.size
    and expected.all(link => tab.count(css("[data-link={link}]")) == 1)
}

pub fn streak(tab: BrowserTab) -> Text { tab.texts(css(".recipe .streak")).join("") }

// Asks for a hint until it gives a word, and writes that, this many times.
pub fn follow_hints(tab: BrowserTab, cards: Int) {
  for _ in 0..cards {
    tab.click("Hint")
    tab.click("Hint")
    write(tab, notice(tab)["Try ".size.."Try WORD".size])
  }
}

pub fn title(tab: BrowserTab) -> Text { tab.texts(css(".recipe h2")).join("") }

// True if the album has just these cards, which are written as "MALT-SALT-MILK".
pub fn has_cards(tab: BrowserTab, key: Str) -> Bool {
  cards = key.split('-').list()
  tab.count(css("[data-word]")) == cards.size
    and cards.all(card => tab.count(css("[data-word={card}]")) == 1)
}
