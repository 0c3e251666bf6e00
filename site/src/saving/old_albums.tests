// Albums that earlier releases saved. They're in `:local`, and the oldest have no marks.
import test_tabs { BrowserTab, css, open_blank_tab, open_tab }
import ../playing {
  alerts, copy_from, first_record, leaf_records, listed_leaves, marked_best, old_saved_text,
  store_album, store_old_album, streak, tally, throw_away_leaf, unreadable, write,
}

with test_tabs

// As the last release saved it, with 1 March kept and one leaf.
const last_release = `{"attempts":{`
  + `"REAR-HEAR-NEWT-TEAL-PEAR":{"lost":["PEAT","NEAT","PEAL"],"best":["PEAT","NEAT","PEAL"],`
  + `"mark":{"hinted":[],"has_seen_answer":false}},`
  + `"COLD-CORD-WARM":{"lost":["WORD","WORM"],"best":["WORD","WORM"],`
  + `"mark":{"hinted":[],"has_seen_answer":true}}},`
  + `"help":{"COLD-CORD-WARM":{"hinted":[],"has_seen_answer":true}},"kept_days":["2027-03-01"]}`

fn expect_whole_album(tab: BrowserTab) {
  tab.visit("/?day=today")
  expect tally(tab) == "3 3 1" and marked_best(tab) == "3 unaided"
  expect streak(tab) == "Streak: 1 day" and alerts(tab).is_empty()
  tab.visit("/?cousins=COLD-CORD-WARM")
  expect tally(tab) == "2 2 1" and marked_best(tab) == "2 after seeing the answer"
}

test "an earlier release's album opens whole, even with no room to move it, and plays on" {
  tab = open_blank_tab()
  store_old_album(tab, last_release)
  tab.set_storage_full(each(true, false))
  expect_whole_album(tab)
  tab.visit("/")
  tab.set_storage_full(false)
  write(tab, "mink")
  throw_away_leaf(tab, "COLD CORD WARM")
  tab.reload()
  expect tally(tab) == "1 2 2" and alerts(tab).is_empty()
  tab.click("Recipes")
  expect tab.texts(css("dialog .streak")) == ["Streak: 1 day"]
    and not tab.is_visible("Loose leaves")
}

test "an earlier release's album is made to outlast a crash as soon as it's shown" {
  tab = open_blank_tab()
  store_old_album(tab, last_release)
  tab.visit("/")
  store_old_album(tab, none)
  expect_whole_album(tab)
}

test "an earlier release's album doesn't stand in for a later one that's damaged" {
  tab = open_tab("/")
  store_old_album(tab, last_release)
  store_album(tab, "[not json")
  tab.visit("/?day=today")
  expect tally(tab) == "0 3 3"
  expect alerts(tab) == [unreadable]
}

test "the earlier release keeps its album, with a field that its open tabs won't write over" {
  tab = open_blank_tab()
  store_old_album(tab, last_release)
  tab.visit("/")
  write(tab, "mink")
  expect old_saved_text(tab) == last_release[..last_release.size - 1] + `,"edition":""}`
}

test "a best that was saved before there were marks has none, until it's beaten" {
  tab = open_blank_tab()
  album = `{"attempts":{"MALT-SALT-MILK-MINT-SILT":{"lost":["MINK"],"best":["MINK","SILK"]}}}`
  store_old_album(tab, album)
  tab.visit("/")
  expect tally(tab) == "1 2 2" and marked_best(tab) == "2"
  tab.click("Hint")
  write(tab, "silk")
  expect marked_best(tab) == "2" and first_record(tab) == "2 lost cards / On target"
  tab.click("Start over")
  write(tab, "milt")
  expect marked_best(tab) == "1 with 1 hint"
}

test "an album from before the marks lists its leaves, and not an entry that can't be read" {
  attempt = `{"lost":["WORD","WORM"],"best":["WORD","WORM"]}`
  tab = open_blank_tab()
  store_old_album(tab, `{"attempts":{"COLD-CORD-WARM":` + attempt + `,"XQZT-CAT":` + attempt + "}}")
  tab.visit("/")
  tab.click("Recipes")
  expect listed_leaves(tab) == ["COLD CORD WARM"] and leaf_records(tab) == ["2 lost cards"]
}

test "the result is about the best, whatever is on the page, and an old best has no mark" {
  tab = open_blank_tab()
  album = `{"attempts":{"MALT-SALT-MILK-MINT-SILT":{"lost":[],"best":["MINK","SILK"]}}}`
  store_old_album(tab, album)
  tab.visit("/")
  address = "https://page.test/?cousins=MALT-SALT-MILK-MINT-SILT"
  expect copy_from(tab)
    == ["Grandmother’s Recipe Card, Sunday Loaf: 2 lost cards, target 2.", address]
  tab.click("Hint")
  write(tab, "milt")
  expect copy_from(tab)
    == ["Grandmother’s Recipe Card, Sunday Loaf: 1 lost card, target 2, with 1 hint.", address]
}
