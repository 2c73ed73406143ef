import test_tabs { BrowserTab, css, open_tab, role }
import ../page_helpers { lane_names, latest_notice, open_with }
import ../rules/helpers { walk }

with test_tabs

fn open_side_by_side() -> BrowserTab {
  tab = open_with(walk("a", 0, 19, 0.0, 0.0, dx: 1.0) + walk("b", 0, 19, 0.0, 2.0, dx: 1.0))
  tab.type("Frame", "0")
  tab
}

test "a track can be picked, swapped, cut and put back from the keyboard" {
  tab = open_side_by_side()
  for key in ["up", "shift+right", "left", "s"] { tab.press(key) }
  expect latest_notice(tab) == "Swapped the tails of Bahati and Asha at 0:09.0."
  for key in ["down", "right", "c"] { tab.press(key) }
  expect latest_notice(tab) == "Cut Asha at 0:10.0. The rest is in the pile."
  tab.press("ctrl+z")
  expect tab.is_visible("0 fragments")
  tab.press("ctrl+shift+z")
  expect tab.is_visible("1 fragment")
  tab.press("escape")
  expect tab.count(css(".tools")) == 0
}

test "Y answers only a proposal that's open, and only one while it's held" {
  tab = open_tab("/")
  tab.press("y")
  expect tab.is_disabled("Undo")
  tab.press("j")
  tab.key_down("y")
  tab.key_repeat("y")
  tab.key_up("y")
  expect tab.is_visible("216 fragments")
}

test "typing in a field or a dialog runs no shortcut" {
  tab = open_side_by_side()
  tab.press("shift+right")
  tab.click("Asha")
  tab.press_in("Top speed (m/s)", "c")
  tab.click("Rename")
  tab.type("Name", "Scar neck")
  tab.press_in("Save", "c")
  tab.click("Save")
  expect lane_names(tab) == ["Scar neck", "Bahati"] and tab.is_visible("0 fragments")
}

test "the arrow keys in the tabs or a menu leave the playhead and the selection alone" {
  tab = open_side_by_side()
  tab.press("shift+right")
  tab.press_in(role(:tab, "Joins 0"), "right")
  expect tab.is_visible("No crossings in doubt") and tab.value("Frame") == "10"
  tab.click("Asha")
  tab.click("Swap tails with")
  tab.press("down")
  expect tab.texts(css(".tools > .tag")) == ["Asha"]
}

test "Space plays and pauses, and ? opens the help" {
  tab = open_tab("/")
  tab.press("space")
  expect tab.is_visible("Pause")
  tab.press("space")
  tab.press("?")
  expect tab.is_visible("Play") and tab.is_visible("How to mend tracks")
}

test "the last 100 steps can be undone" {
  set_time_limit(120s)
  tab = open_with(walk("a", 0, 1, 0.0, 0.0) + walk("b", 0, 1, 0.0, 2.0))
  tab.type("Frame", "0")
  for key in ["down", "right"] { tab.press(key) }
  for _ in 0..100 { tab.press("s") }
  for _ in 0..99 { tab.press("ctrl+z") }
  expect tab.is_enabled("Undo")
  tab.press("ctrl+z")
  expect tab.is_disabled("Undo") and lane_names(tab) == ["Asha", "Bahati"]
}

test "the keys reach a fragment that lies between the usual frames" {
  every_fifth = walk("a", 0, 200, 0.0, 0.0).filter(point => point.frame % 5 == 0)
  tab = open_with(every_fifth + walk("b", 12, 12, 1.0, 1.0))
  tab.type("Frame", "10")
  for key in ["right", "right", "right", "left", "down", "down"] { tab.press_in("Frame", key) }
  expect tab.texts(css(".tools > .tag")) == ["#b"]
}

fn ring_place(tab: BrowserTab) -> List<F64> {
  ["cx", "cy"].map(name => tab.attribute(css(".ring"), name)?.to_float() else panic("it's drawn"))
}

test "the keys move the map" {
  tab = open_side_by_side()
  start = ring_place(tab)
  for (key, dx, dy) in [("j", 80, 0), ("i", 80, 80), ("l", 0, 80), ("k", 0, 0)] {
    tab.press("shift+{key}")
    now = ring_place(tab)
    expect (now[0] - start[0]).round() == F64(dx) and (now[1] - start[1]).round() == F64(dy)
  }
}

test "at 1280 by 800, the help opens with its title and first step in sight" {
  tab = open_tab("/")
  tab.resize(1280, 800)
  tab.press("?")
  help = tab.bounding_box(role(:dialog))
  for part in [css("dialog h2"), css("dialog li:first-child")] {
    box = tab.bounding_box(part)
    expect 0.0 <= help.y <= box.y and box.y + box.height <= min(800.0, help.y + help.height)
  }
}
