// A page test's clock starts on Monday 1 March 2027, just after 09:00 UTC. A wait before the
// first tab is opened moves it twice as far, so these tests open one first.
import clock { FakeClock }
import test_tabs { BrowserTab, css, open_blank_tab, open_tab, wait }
import ./playing { alerts, best, has_cards, march_1, march_2, tally, title, write }

with test_tabs

const no_recipe = "There’s no recipe for that day, so here is today’s."

fn target(tab: BrowserTab) -> Text { tab.texts(css(".tally dd"))[1] }

fn open_blank_in(zone: Str) -> BrowserTab {
  tab = open_blank_tab(browser: zone)
  tab.set_time_zone(zone)
  tab
}

test "an address opens the daily of any date from the first to today" {
  (value, date, cousins, size) = each(
    ("today", "1 March 2027", march_1, "3"),
    ("2027-03-01", "1 March 2027", march_1, "3"),
    ("2027-02-28", "28 February 2027", "MILD-KALE-DENT-SLAM-DEAF", "9"),
    ("2027-01-01", "1 January 2027", "FIRS-ROLL-MITE-RISK-BIDE", "7"),
  )
  tab = open_tab("/?day={value}")
  expect title(tab) == date and has_cards(tab, cousins) and target(tab) == size
  expect alerts(tab).is_empty()
}

test "any other day opens today's, and says so" {
  value = each("2027-03-02", "2026-12-31", "2027-02-30", "soon", "", "2027-2-28", "9999-12-31")
  tab = open_tab("/?day={value}")
  expect title(tab) == "1 March 2027" and has_cards(tab, march_1)
  expect alerts(tab) == [no_recipe]
}

test "the plain address and one that names cousins open as they did" {
  expect title(open_tab("/")) == "1. Sunday Loaf"
  tab = open_tab("/?day={each("today", "soon")}&cousins=BEET-BEAN-BOOT")
  expect title(tab) == "2. Winter Soup" and not tab.is_visible(no_recipe)
}

test "Auckland's today is the puzzle that London gets the next day" {
  (auckland, london) = (open_blank_in("Pacific/Auckland"), open_blank_in("Europe/London"))
  wait(11h)
  auckland.visit("/?day=today")
  expect title(auckland) == "2 March 2027" and target(auckland) == "4"
  london.visit("/?day=today")
  expect title(london) == "1 March 2027"
  wait(12h)
  london.reload()
  expect title(london) == "2 March 2027"
  expect has_cards(london, march_2) and has_cards(auckland, march_2)
}

test "west of Greenwich, today ends at the device's own midnight" {
  tab = open_blank_in("America/St_Johns")
  wait(18h + 29m)
  tab.visit("/?day=2027-03-02")
  expect title(tab) == "1 March 2027" and tab.is_visible(no_recipe)
  wait(1m)
  tab.reload()
  expect title(tab) == "2 March 2027" and not tab.is_visible(no_recipe)
}

test "on a device whose clock is before 2027, today is 1 January 2027" {
  with Clock = FakeClock { ms: each(0, 1_798_761_000_000) } {
    tab = open_tab("/?day={each("today", "2027-01-01")}")
    expect title(tab) == "1 January 2027" and not tab.is_visible(no_recipe)
  }
}

test "a puzzle that's open at midnight stays open, with its moves" {
  tab = open_blank_tab()
  wait(14h + 59m)
  tab.visit("/?day={each("today", "2027-03-01", "2027-03-02")}")
  write(tab, "peat")
  shown = tab.screen()
  wait(2m)
  expect tab.screen() == shown and title(tab) == "1 March 2027" and tab.is_enabled("Undo")
}

test "a daily's cousins in the same order have its cards and its best" {
  tab = open_tab("/?day=today")
  write(tab, "peat neat peal")
  expect not tab.is_visible("Next recipe")
  tab.visit("/?cousins={march_1}")
  expect tally(tab) == "3 3 1" and best(tab) == "3"
  tab.visit("/?cousins=PEAR-REAR-HEAR-NEWT-TEAL")
  expect tally(tab) == "0 3 3" and best(tab) == "–"
}
