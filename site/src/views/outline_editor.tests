import random
import test_tabs { BrowserTab, css, open_tab, role }
import ../page_helpers {
  latest_notice, line, open_pan, open_panel, open_with, pan, rows_of, set_field, set_outline,
}
import ../rules/helpers { walk }
import ../rules/outline

with test_tabs

// The picked outline's corners, as the editor has them.
fn corners(tab: BrowserTab) -> Text {
  tab.click("Edit the corners")
  lines = tab.value(css("textarea"))
  tab.click("Cancel")
  lines.trim().replace(" ", "").replace("\n", " ")
}

test "a concave outline gives the same visits whichever way it runs, and closed or not" {
  tab = open_pan()
  for lines in [pan, "0,10 4,10 4,4 10,4 10,0 0,0", "{pan} 0,0"] {
    set_outline(tab, "Edit the corners", lines)
    expect tab.texts(css(".water .muted")) == ["6 corners"]
    expect rows_of(tab, "visits") == ["Asha,Pan,1,3,2,0,no", "Asha,Pan,6,7,1,0,no"]
    expect rows_of(tab, "times") == ["Asha,3,0,8,0,2,0"]
  }
}

test "an outline that's refused leaves the water as it was, and she's told why" {
  tab = open_pan()
  touches = "That outline crosses or touches itself, on the edges after corners 1 and 3."
  for (lines, reason) in [
    ("0,0 4,4 4,0 0,4", touches),
    ("0,0 2,0 4,0", "That outline has no area, since its corners are all on one line."),
    ("0,0 4,0 4,4 2,0 0,4", touches),
    ("0,0 4,0 0,0", "An outline needs at least 3 corners."),
    ("0,0 4;0 4,4", "Line 2 has to be x,y in meters, and within 10,000 km of zero."),
  ] {
    set_outline(tab, "Edit the corners", lines)
    expect tab.texts(css("form .alert")) == [reason]
    tab.click("Cancel")
    expect corners(tab) == pan
  }

  set_outline(tab, "Edit the corners", "0,0 2,0 4,0 4,4")
  expect corners(tab) == "0,0 2,0 4,0 4,4"
  tab.click("Undo")
  expect corners(tab) == pan
}

// Asha walks from (-10, -2) to (30, 18), and Pan is the only water.
fn open_wide_pan() -> BrowserTab {
  tab = open_with(walk("a", 0, 20, -10.0, -2.0, dx: 2.0, dy: 1.0))
  set_outline(tab, "Make it an outline", pan)
  tab
}

// That ground is drawn at 18.4 units a meter, with (10, 8) in the middle.
fn point_at(tab: BrowserTab, x: F64, y: F64) {
  map = tab.bounding_box(css(".map"))
  pixels = 18.4 * min(map.width / 800.0, map.height / 400.0)
  tab.point_at(
    css(".map"),
    map.width / 2.0 + (x - 10.0) * pixels,
    map.height / 2.0 + (y - 8.0) * pixels,
  )
}

// A pointer is only good to a pixel, so this rounds to meters.
fn rounded_corners(tab: BrowserTab) -> Text {
  exact = outline.read(corners(tab).replace(" ", "\n"))
  exact.map(it => "{(it.x + 500).floor_div(1000)},{(it.y + 500).floor_div(1000)}").join(" ")
}

fn drag_corner(tab: BrowserTab, x: F64, y: F64) {
  point_at(tab, 4.0, 4.0)
  tab.pointer_down()
  point_at(tab, 5.0, 5.0)
  point_at(tab, x, y)
}

test "a corner can be dragged, as one step, but not across an edge" {
  tab = open_wide_pan()
  expect line(tab, ".outline")[..2] == ["216,52.8", "400,52.8"]
  drag_corner(tab, -2.0, 5.0)
  expect tab.count(css(".shore.refused")) == 1
  tab.pointer_up()
  expect latest_notice(tab).starts_with("That outline crosses or touches itself")
  expect corners(tab) == pan and tab.count(css(".shore.refused")) == 0

  drag_corner(tab, 9.0, 9.0)
  tab.pointer_up()
  expect rounded_corners(tab) == "0,0 10,0 10,4 9,9 4,10 0,10"
  tab.click("Undo")
  expect corners(tab) == pan
}

fn click_at(tab: BrowserTab, x: F64, y: F64) {
  point_at(tab, x, y)
  tab.pointer_down()
  tab.pointer_up()
}

test "she clicks out an outline, takes back a slip, and closes it at its first corner" {
  tab = open_wide_pan()
  tab.click("Add an outline")
  for (x, y) in [(14.0, 2.0), (14.0, 2.0), (24.0, 2.0), (20.0, 7.0)] { click_at(tab, x, y) }
  tab.click("Take back a corner")
  for (x, y) in [(24.0, 16.0), (14.0, 16.0)] { click_at(tab, x, y) }
  expect line(tab, ".draft").size == 4 and tab.count(css(".outline")) == 1
  click_at(tab, 14.1, 2.0)
  expect rounded_corners(tab) == "14,2 24,2 24,16 14,16" and tab.count(css(".outline")) == 2
  tab.click("Undo")
  expect tab.count(css(".outline")) == 1
}

test "a draft waits while she looks at Results, and Escape drops it" {
  tab = open_wide_pan()
  tab.click("Add an outline")
  click_at(tab, 14.0, 2.0)
  open_panel(tab, "Results")
  click_at(tab, 24.0, 2.0)
  open_panel(tab, "Waters")
  expect line(tab, ".draft").size == 1
  tab.press("escape")
  tab.click("Make it a ring")
  expect tab.texts(css(".water .muted")) == ["Ring of 2.7 m"] and tab.count(css(".draft")) == 0
}

fn click_corners(tab: BrowserTab, corners: [(F64, F64)]) {
  for (x, y) in corners { click_at(tab, x, y) }
}

test "Undo takes back a misplaced corner, and leaves her earlier work alone" {
  set_time_limit(120s)
  tab = open_tab("/")
  tab.click("Accept 183 clear joins")
  for button in [role(:tab, "Waters"), "Add an outline"] { tab.click(button) }
  click_corners(tab, [(4.0, 2.0), (14.0, 2.0), (14.0, 12.0), (4.0, 12.0)])
  four = line(tab, ".draft")
  tab.press("ctrl+z")
  expect four.size == 4 and line(tab, ".draft") == four[..3]
  tab.click("Undo")
  expect line(tab, ".draft") == four[..2]
  for _ in 0..3 { tab.press("ctrl+z") }
  expect line(tab, ".draft").is_empty() and tab.is_visible("34 fragments")

  click_corners(tab, [(4.0, 2.0), (14.0, 2.0), (14.0, 12.0)])
  tab.click("Save the outline")
  expect tab.count(css(".water")) == 2
  tab.press("ctrl+z")
  expect tab.count(css(".water")) == 1 and tab.is_visible("34 fragments")
  tab.press("ctrl+z")
  expect tab.is_visible("217 fragments")
}

// Her work is a stack of Longest gaps, set under Joins, while an outline waits under Waters.
test "in any order of steps, Undo and Redo reach her work only while no outline is showing" {
  set_time_limit(120s)
  tab = open_wide_pan()
  for button in ["Add an outline", css("[role=tab]", showing: "Joins")] { tab.click(button) }
  for gap in 11..=20 { set_field(tab, "Longest gap (s)", "{gap}") }
  open_panel(tab, "Waters")
  var rng = random.new(1), corners = 0, gap = 20, is_showing = true
  for _ in 0..100 {
    by_key = rng.chance(0.5)
    match rng.below(4) {
      0 => {
        is_showing = not is_showing
        open_panel(tab, if is_showing { "Waters" } else { "Joins" })
      }
      1 => if is_showing {
        click_at(tab, F64(corners), 14.0)
        corners += 1
      }
      2 => if is_showing or gap > 10 {
        if by_key or tab.is_disabled("Undo") { tab.press("ctrl+z") } else { tab.click("Undo") }
        if is_showing { corners = max(0, corners - 1) } else { gap -= 1 }
      }
      else => {
        if by_key or tab.is_disabled("Redo") {
          tab.press("ctrl+shift+z")
        } else {
          tab.click("Redo")
        }

        if not is_showing { gap = min(20, gap + 1) }
      }
    }

    expect tab.is_disabled("Undo") == (is_showing and corners == 0)
    expect tab.is_disabled("Redo") == (is_showing or gap == 20)
    if is_showing {
      expect line(tab, ".draft").size == corners
    } else {
      expect tab.value("Longest gap (s)") == "{gap}"
    }
  }
}

test "the box of corners keeps its own undo, until she clicks on the map" {
  tab = open_wide_pan()
  tab.click("Add an outline")
  tab.paste(css("textarea"), "14,2\n24,2\n24,16")
  expect line(tab, ".draft").size == 3
  tab.press("ctrl+z")
  expect tab.value(css("textarea")) == "" and line(tab, ".draft").is_empty()
  tab.paste(css("textarea"), "14,2\n24,2")
  click_at(tab, 24.0, 16.0)
  tab.press("ctrl+z")
  expect line(tab, ".draft").size == 2 and tab.count(css(".outline")) == 1
}

test "an outline whose water has been undone meanwhile is saved as a new water" {
  tab = open_tab("/")
  open_panel(tab, "Waters")
  for button in ["Add a ring", "Make it an outline"] { tab.click(button) }

  // While a line can't be read, the outline has no corners to take back.
  tab.type(css("textarea"), "0,0\n4,0\n4,4\nnorth")
  expect tab.is_disabled("Undo")
  tab.type(css("textarea"), "0,0\n4,0\n4,4")
  expect tab.is_enabled("Undo")

  open_panel(tab, "Results")
  tab.click("Undo")
  expect tab.count(css(".ring")) == 1
  open_panel(tab, "Waters")
  tab.click("Save the outline")
  expect tab.texts(css(".water > *")) == ["Water 1", "Ring of 6 m", "Water 2", "3 corners"]
}
