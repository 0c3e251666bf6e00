// Albums that were saved in `:local`, before saves outlasted a crash.
import test_tabs { BrowserTab, css, open_blank_tab, open_tab }
import ./playing { marked_best, streak, tally, write }

with test_tabs

// As the last release saved it, with 1 March kept and one leaf.
const album = `{"attempts":{`
  + `"REAR-HEAR-NEWT-TEAL-PEAR":{"lost":["PEAT","NEAT","PEAL"],"best":["PEAT","NEAT","PEAL"],`
  + `"mark":{"hinted":[],"has_seen_answer":false}},`
  + `"COLD-CORD-WARM":{"lost":["WORD","WORM"],"best":["WORD","WORM"],`
  + `"mark":{"hinted":[],"has_seen_answer":true}}},`
  + `"help":{"COLD-CORD-WARM":{"hinted":[],"has_seen_answer":true}},"kept_days":["2027-03-01"]}`

fn alerts(tab: BrowserTab) -> List<Text> { tab.texts(css("[role=alert]")) }

fn expect_whole_album(tab: BrowserTab) {
  tab.visit("/?day=today")
  expect tally(tab) == "3 3 1" and marked_best(tab) == "3 unaided"
  expect streak(tab) == "Streak: 1 day" and alerts(tab).is_empty()
  tab.visit("/?cousins=COLD-CORD-WARM")
  expect tally(tab) == "2 2 1" and marked_best(tab) == "2 after seeing the answer"
}

test "an earlier release's album opens whole, even with no room to move it, and plays on" {
  tab = open_blank_tab()
  tab.store(:local, "recipe-card", album)
  tab.set_storage_full(each(true, false))
  expect_whole_album(tab)
  tab.visit("/")
  tab.set_storage_full(false)
  write(tab, "mink")
  tab.click("Recipes")
  tab.click("Throw away COLD CORD WARM")
  tab.click("Throw it away")
  tab.reload()
  expect tally(tab) == "1 2 2" and alerts(tab).is_empty()
  tab.click("Recipes")
  expect tab.texts(css("dialog .streak")) == ["Streak: 1 day"]
    and not tab.is_visible("Loose leaves")
}

test "an earlier release's album is made to outlast a crash as soon as it's shown" {
  tab = open_blank_tab()
  tab.store(:local, "recipe-card", album)
  tab.visit("/")
  tab.store(:local, "recipe-card", none)
  expect_whole_album(tab)
}

test "an earlier release's album doesn't stand in for a later one that's damaged" {
  tab = open_tab("/")
  tab.store(:local, "recipe-card", album)
  tab.store(:unsent, "recipe-card", "[not json")
  tab.visit("/?day=today")
  expect tally(tab) == "0 3 3"
  expect alerts(tab) == ["Your saved album couldn’t be read, so this one starts empty."]
}

test "the earlier release keeps its album, with a field that its open tabs won't write over" {
  tab = open_blank_tab()
  tab.store(:local, "recipe-card", album)
  tab.visit("/")
  write(tab, "mink")
  expect tab.stored(:local, "recipe-card") == album[..album.size - 1] + `,"edition":""}`
}
