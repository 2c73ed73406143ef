import test_tabs { BrowserTab, css, role }
import ../page_helpers { line, open_with, set_ring }
import ../rules/helpers { walk }

with test_tabs

// The ground is 40 m by 20 m, which is drawn at 18.4 units a meter from (32, 16).
fn open_diagonal() -> BrowserTab {
  tab = open_with(walk("a", 0, 20, 0.0, 0.0, dx: 2.0, dy: 1.0))
  tab.type("Frame", "15")
  tab
}

fn marker(tab: BrowserTab) -> Text? { tab.attribute(css(".marker"), "transform") }

test "an animal is drawn at its place, facing its way, with its last eight seconds behind it" {
  tab = open_diagonal()
  expect marker(tab) == "translate(584 292)"
  expect tab.attribute(css(".sized > g"), "transform") == "rotate(27)"
  trail = line(tab, ".trail")
  expect trail.first() == "289.6,144.8" and trail.last() == "584,292"
  expect tab.is_visible("Grid: 5 m") and tab.attribute(css("#grid"), "width") == "92"
}

test "the ring is drawn where its fields say" {
  tab = open_diagonal()
  set_ring(tab, "30", "5", "2.5")
  expect ["cx", "cy", "r"].map(name => tab.attribute(css(".ring"), name) else "")
    == ["584", "108", "46"]
}

test "the map zooms about its middle, and stays under a dragging pointer" {
  tab = open_diagonal()
  tab.click("Zoom in")
  expect marker(tab) == "translate(768 384)"
  tab.click("Show all")
  before = tab.bounding_box(css(".body"))
  tab.point_at(css(".map"), 300.0, 300.0)
  tab.pointer_down()
  tab.point_at(css(".map"), 200.0, 260.0)
  tab.pointer_up()
  after = tab.bounding_box(css(".body"))
  expect (after.x - before.x).round() == -100.0 and (after.y - before.y).round() == -40.0
}

test "Zoom out works in the opening view, goes as far as the wheel, and Show all comes back" {
  tab = open_diagonal()
  for _ in 0..2 {
    tab.click("Zoom out")
    expect marker(tab) == "translate(492 246)"
  }

  size = tab.bounding_box(css(".ring")).width
  tab.click("Show all")
  expect marker(tab) == "translate(584 292)"
  for _ in 0..20 { tab.scroll_by(role(:img, "The herd from above"), 0.0, 500.0) }
  expect tab.bounding_box(css(".ring")).width.is_near(size, 0.01)
}
