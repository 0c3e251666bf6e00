import random
import test_tabs { BoundingBox, BrowserTab, css, open_tab, wait }
import ./playing { show_tree, tally, write }

with test_tabs

test "the widest target tree fits a phone, a tablet and a laptop" {
  (width, height) = each((360, 740), (820, 1100), (1024, 700), (1366, 700))
  tab = open_tab("/?cousins=PLUM-CRAB-FOAM-PEEL-SEED-SLUG")
  tab.resize(width, height)
  tab.click(show_tree)
  expect tab.count(css("[data-word]")) == 16 and not tab.overflows_horizontally(css("html"))
}

test "a card can be removed with the pointer, whether or not the page is zoomed in" {
  tab = open_tab("/")
  write(tab, "milt")
  if each(true, false) {
    for key in ["+", "up", "up", "up", "up", "up", "up"] {
      tab.press_in(css(".zoomable-frame"), key)
    }
  }

  wait(2s)
  tab.point_at("Remove MILT", 20, 20)
  tab.pointer_down()
  tab.pointer_up()
  expect tally(tab) == "0 2 3"
}

test "a double click on a card's × takes the card out, and doesn't zoom in" {
  tab = open_tab("/")
  write(tab, "mink silk")
  tab.double_click("Remove SILK")
  expect tally(tab) == "1 2 2" and tab.is_disabled("Zoom out")
  tab.click("Remove MINK")
  expect tally(tab) == "0 2 3"

  // On the bare page, it still does.
  wait(1s)
  tab.point_at(css(".zoomable-frame"), 20, 20)
  tab.double_click(css(".zoomable-frame"))
  expect tab.is_enabled("Zoom out")
}

test "however quickly cards are taken out and put back, the whole album stays in view" {
  set_time_limit(120s)
  var rng = random.new(each(0..3))
  tab = open_tab("/")
  write(tab, "mink silk pink mist")
  for _ in 0..10 {
    cross = "Remove {rng.choice(["MINK", "SILK", "PINK", "MIST"]) else panic("there are cards")}"
    for _ in 0..2 {
      if rng.below(2) == 0 { tab.click(cross) } else { tab.tap(cross) }
      expect tab.count(css(".remove")) == 3 and tab.is_disabled("Zoom out")
      tab.press_in("Undo", "enter")
    }
  }
}

fn is_inside(inner: BoundingBox, outer: BoundingBox) -> Bool {
  inner.x >= outer.x
    and inner.y >= outer.y
    and inner.x + inner.width <= outer.x + outer.width
    and inner.y + inner.height <= outer.y + outer.height
}

test "Tab brings each × into the frame of an album that's zoomed in" {
  tab = open_tab("/")
  tab.resize(each(1280, 390), 800)
  write(tab, "mink silk hint")
  for _ in 0..2 { tab.click("Zoom in") }
  tab.focus(css(".zoomable-frame"))
  for cross in ["Remove HINT", "Remove MINK", "Remove SILK"] {
    tab.press("tab")
    wait(1s)
    expect tab.is_focused(cross)
    expect is_inside(tab.bounding_box(cross), tab.bounding_box(css(".zoomable-frame")))
  }
}

// Where the album is in its frame, and how large, to the nearest pixel.
fn view_of(tab: BrowserTab) -> List<F64> {
  (album, frame) = (tab.bounding_box(css(".album")), tab.bounding_box(css(".zoomable-frame")))
  [album.x - frame.x, album.y - frame.y, album.width].map(pixels => pixels.round())
}

test "wherever the album has been zoomed and panned to, the × that has the focus can be seen" {
  set_time_limit(120s)
  (width, height) = each((1280, 800), (390, 800), (360, 600))
  zooms = each(0..4)
  var rng = random.new(width + zooms)
  window = BoundingBox { x: 0.0, y: 0.0, width: F64(width), height: F64(height) }
  tab = open_tab("/")
  tab.resize(width, height)
  write(tab, "mink hint mast")
  for _ in 0..zooms { tab.press_in(css(".zoomable-frame"), "+") }
  for word in ["silk", "milt"] {
    for _ in 0..2 {
      arrow = rng.choice(["left", "right", "up", "down"]) else panic("there are arrows")
      for _ in 0..rng.below(8) { tab.press_in(css(".zoomable-frame"), arrow) }
    }

    write(tab, word)
    (start, key) = if word == "silk" {
      (css(".zoomable-frame"), "tab")
    } else {
      ("Zoom in", "shift+tab")
    }

    tab.focus(start)
    for _ in 0..tab.count(css(".remove")) {
      tab.press(key)
      wait(1s)
      cross = tab.bounding_box(css(".remove:focus"))
      expect is_inside(cross, tab.bounding_box(css(".zoomable-frame"))) and is_inside(cross, window)
      expect not cross.overlaps(tab.bounding_box(css(".card-form")))
      expect not cross.overlaps(tab.bounding_box(css(".zoomable-buttons")))
    }
  }
}

// Leaves the album zoomed in, with SILK's × cut by the top of the frame.
fn cut_off_cross(tab: BrowserTab) {
  write(tab, "mink silk")
  tab.press_in(css(".zoomable-frame"), "+")
  wait(1s)
  (cross, frame) = (tab.bounding_box("Remove SILK"), tab.bounding_box(css(".zoomable-frame")))
  tab.point_at(css(".zoomable-frame"), 20, 20)
  tab.pointer_down()
  tab.point_at(css(".zoomable-frame"), 20, 20.0 + frame.y - cross.y - cross.height / 4.0)
  wait(1s)
  tab.pointer_up()
  wait(1s)
  expect not is_inside(tab.bounding_box("Remove SILK"), frame)
}

test "a click or a tap on a × that's partly out of the frame leaves the view alone" {
  tab = open_tab("/")
  cut_off_cross(tab)
  before = view_of(tab)
  if each(true, false) { tab.click("Remove SILK") } else { tab.tap("Remove SILK") }
  wait(1s)
  expect tally(tab) == "1 2 2" and view_of(tab) == before
}

test "the view stays put for a × that's in it already, and starts afresh on another puzzle" {
  tab = open_tab("/")
  write(tab, "mink silk")
  whole = view_of(tab)
  tab.press_in(css(".zoomable-frame"), "+")
  wait(1s)
  before = view_of(tab)
  tab.press("tab")
  wait(1s)
  expect tab.is_focused("Remove MINK") and view_of(tab) == before and before != whole
  tab.click("Next recipe")
  wait(1s)
  expect view_of(tab) == whole
}

test "random clicking and typing never breaks the page" {
  set_time_limit(120s)
  open_tab("/").run_random_steps(60)
}
