// Albums that were saved in `:local`, before saves outlasted a crash.
import test_tabs { BrowserTab, css, open_blank_tab, open_tab }
import ./playing {
  alerts, marked_best, old_saved_text, store_album, store_old_album, streak, tally, throw_away_leaf,
  unreadable, write,
}

with test_tabs

// As the last release saved it, with 1 March kept and one leaf.
const album = `{"attempts":{`
  + `"REAR-HEAR-NEWT-TEAL-PEAR":{"lost":["PEAT","NEAT","PEAL"],"best":["PEAT","NEAT","PEAL"],`
  + `"mark":{"hinted":[],"has_seen_answer":false}},`
  + `"COLD-CORD-WARM":{"lost":["WORD","WORM"],"best":["WORD","WORM"],`
  + `"mark":{"hinted":[],"has_seen_answer":true}}},`
  + `"help":{"COLD-CORD-WARM":{"hinted":[],"has_seen_answer":true}},"kept_days":["2027-03-01"]}`

fn expect_whole_album(tab: BrowserTab) {
  tab.visit("/?day=today")
  expect tally(tab) == "3 3 1" and marked_best(tab) == "3 unaided"
  expect streak(tab) == "Streak: 1 day" and alerts(tab).is_empty()
  tab.visit("/?cousins=COLD-CORD-WARM")
  expect tally(tab) == "2 2 1" and marked_best(tab) == "2 after seeing the answer"
}

test "an earlier release's album opens whole, even with no room to move it, and plays on" {
  tab = open_blank_tab()
  store_old_album(tab, album)
  tab.set_storage_full(each(true, false))
  expect_whole_album(tab)
  tab.visit("/")
  tab.set_storage_full(false)
  write(tab, "mink")
  throw_away_leaf(tab, "COLD CORD WARM")
  tab.reload()
  expect tally(tab) == "1 2 2" and alerts(tab).is_empty()
  tab.click("Recipes")
  expect tab.texts(css("dialog .streak")) == ["Streak: 1 day"]
    and not tab.is_visible("Loose leaves")
}

test "an earlier release's album is made to outlast a crash as soon as it's shown" {
  tab = open_blank_tab()
  store_old_album(tab, album)
  tab.visit("/")
  store_old_album(tab, none)
  expect_whole_album(tab)
}

test "an earlier release's album doesn't stand in for a later one that's damaged" {
  tab = open_tab("/")
  store_old_album(tab, album)
  store_album(tab, "[not json")
  tab.visit("/?day=today")
  expect tally(tab) == "0 3 3"
  expect alerts(tab) == [unreadable]
}

test "the earlier release keeps its album, with a field that its open tabs won't write over" {
  tab = open_blank_tab()
  store_old_album(tab, album)
  tab.visit("/")
  write(tab, "mink")
  expect old_saved_text(tab) == album[..album.size - 1] + `,"edition":""}`
}
