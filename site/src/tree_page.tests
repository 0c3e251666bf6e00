import random
import test_tabs { BoundingBox, css, open_tab, wait }
import ./playing { tally, write }

with test_tabs

test "the widest target tree fits a phone, a tablet and a laptop" {
  (width, height) = each((360, 740), (820, 1100), (1024, 700), (1366, 700))
  tab = open_tab("/?cousins=PLUM-CRAB-FOAM-PEEL-SEED-SLUG")
  tab.resize(width, height)
  tab.click("Show the target’s tree")
  expect tab.count(css("[data-word]")) == 16 and not tab.overflows_horizontally(css("html"))
}

test "a card can be removed with the pointer, whether or not the page is zoomed in" {
  tab = open_tab("/")
  write(tab, "milt")
  if each(true, false) {
    for key in ["+", "up", "up", "up", "up", "up", "up"] {
      tab.press_in(css(".zoomable-frame"), key)
    }
  }

  wait(2s)
  tab.point_at("Remove MILT", 20, 20)
  tab.pointer_down()
  tab.pointer_up()
  expect tally(tab) == "0 2 3"
}

test "a double click on a card's × takes the card out, and doesn't zoom in" {
  tab = open_tab("/")
  write(tab, "mink silk")
  tab.double_click("Remove SILK")
  expect tally(tab) == "1 2 2" and tab.is_disabled("Zoom out")
  tab.click("Remove MINK")
  expect tally(tab) == "0 2 3"

  // On the bare page, it still does.
  wait(1s)
  tab.point_at(css(".zoomable-frame"), 20, 20)
  tab.double_click(css(".zoomable-frame"))
  expect tab.is_enabled("Zoom out")
}

test "however quickly cards are taken out and put back, the whole album stays in view" {
  set_time_limit(120s)
  var rng = random.new(each(0..3))
  tab = open_tab("/")
  write(tab, "mink silk pink mist")
  for _ in 0..10 {
    cross = "Remove {rng.choice(["MINK", "SILK", "PINK", "MIST"]) else panic("there are cards")}"
    for _ in 0..2 {
      if rng.below(2) == 0 { tab.click(cross) } else { tab.tap(cross) }
      expect tab.count(css(".remove")) == 3 and tab.is_disabled("Zoom out")
      tab.press_in("Undo", "enter")
    }
  }
}

fn is_inside(inner: BoundingBox, outer: BoundingBox) -> Bool {
  inner.x >= outer.x
    and inner.y >= outer.y
    and inner.x + inner.width <= outer.x + outer.width
    and inner.y + inner.height <= outer.y + outer.height
}

test "Tab brings each × into the frame of an album that's zoomed in" {
  tab = open_tab("/")
  tab.resize(each(1280, 390), 800)
  write(tab, "mink silk hint")
  for _ in 0..2 { tab.click("Zoom in") }
  tab.focus(css(".zoomable-frame"))
  for cross in ["Remove HINT", "Remove MINK", "Remove SILK"] {
    tab.press("tab")
    wait(1s)
    expect tab.is_focused(cross)
    expect is_inside(tab.bounding_box(cross), tab.bounding_box(css(".zoomable-frame")))
  }
}

test "random clicking and typing never breaks the page" { open_tab("/").run_random_steps(60) }
