import test_tabs { BrowserTab, css, open_tab, wait }
import ../playing { write }

with test_tabs

fn stroke(tab: BrowserTab, word: Str, nth: Int) -> Text? {
  tab.attribute(css("[data-word={word}] .handwriting path:nth-child({nth})"), "d")
}

test "a card is written with its own letters, in order" {
  tab = open_tab("/")
  write(tab, "mink link")
  expect stroke(tab, "MALT", 3) == stroke(tab, "LINK", 1)
  expect stroke(tab, "MALT", 1) != stroke(tab, "SALT", 1)
  for nth in 2..=4 { expect stroke(tab, "MALT", nth) == stroke(tab, "SALT", nth) }
}

test "each line runs from the foot of a card to the head of its copy" {
  tab = open_tab("/")
  write(tab, "milt")
  wait(3s)
  for (from, to) in [("MILT", "MALT"), ("MILT", "MILK"), ("MILT", "SILT"), ("MALT", "SALT")] {
    above = tab.bounding_box(css("[data-word={from}] .paper"))
    below = tab.bounding_box(css("[data-word={to}] .paper"))
    line = tab.bounding_box(css("[data-link={from}-{to}] > path"))
    (start, end) = (above.x + above.width / 2.0, below.x + below.width / 2.0)
    expect is_near(line.y, above.y + above.height) and is_near(line.y + line.height, below.y)
    expect is_near(line.x, min(start, end)) and is_near(line.x + line.width, max(start, end))
  }
}

// Lines are tucked a little way under the cards, and the cards are tilted.
fn is_near(a: F64, b: F64) -> Bool { (a - b).abs() < 12.0 }
