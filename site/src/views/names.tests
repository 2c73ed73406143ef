import test_tabs { BrowserTab, css }
import ../page_helpers { open_with, set_field, set_outline }
import ../rules/helpers { walk }

with test_tabs

// This goes by the boxes that the browser draws, and not by the page's own guess at them.
fn expect_legible(tab: BrowserTab) {
  (map, boxes) = (tab.bounding_box(css(".map")), tab.bounding_boxes(css(".map text")))
  for i, a in boxes {
    expect map.x <= a.x and a.x + a.width <= map.x + map.width
    expect map.y <= a.y and a.y + a.height <= map.y + map.height
    for b in boxes[..i] {
      expect a.x + a.width <= b.x
        or b.x + b.width <= a.x
        or a.y + a.height <= b.y
        or b.y + b.height <= a.y
    }
  }
}

// Forty animals stand a hand apart, and two more are far from them.
fn open_crowd() -> BrowserTab {
  crowd =
    List.filled_by(40, i => walk("{i}", 0, 3, 18.0 + 0.3 * F64(i % 8), 9.0 + 0.3 * F64(i / 8)))
  open_with(walk("a", 0, 3, 0.0, 0.0) + walk("b", 0, 3, 40.0, 20.0) + crowd.flatten())
}

test "in a crowd, no name covers another, and the animal that she picks has its own" {
  set_time_limit(120s)
  tab = open_crowd()
  expect not tab.texts(css(".map text")).has("Animal 29")
  tab.click(css(".name", text: "Animal 29"))
  expect tab.texts(css(".map text")).has("Animal 29")
  tab.click("Rename")
  set_field(tab, "Name", "WWW Mwamba 象象象")
  for (width, height) in [(1280, 800), (1000, 600), (360, 740)] {
    tab.resize(width, height)
    shown = tab.texts(css(".map text"))
    expect ["Water 1", "WWW Mwamba 象象象", "Asha", "Bahati"].all(name => shown.has(name))
    expect_legible(tab)
  }
}

test "every water's name shows, even if they're all in one place" {
  set_time_limit(120s)
  tab = open_crowd()
  set_outline(tab, "Make it an outline", "10,5 30,5 30,25 10,25")
  set_field(tab, "Name of the water", "Pan")
  for _ in 0..7 { tab.click("Add a ring") }
  for _ in 0..2 {
    expect tab.texts(css(".water-name")) == tab.texts(css(".water strong"))
    expect_legible(tab)
    for _ in 0..2 { tab.click("Zoom in") }
  }
}
