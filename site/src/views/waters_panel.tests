import test_tabs { BrowserTab, css, role }
import ../page_helpers { latest_notice, open_asha, rows_of, set_field, set_ring }

with test_tabs

fn names(tab: BrowserTab) -> List<Text> {
  tab.click(role(:tab, "Waters"))
  tab.texts(css(".water strong"))
}

fn rename(tab: BrowserTab, name: Str) { set_field(tab, "Name of the water", name) }

fn move_up(tab: BrowserTab, name: Str) {
  tab.click(role(:tab, "Waters"))
  tab.focus(role(:button, "Move {name}"))
  for key in ["space", "up", "space"] { tab.press(key) }
}

// Asha walks from (0, 0) to (10, 0).
fn open_walking() -> BrowserTab { open_asha(List.filled_by(11, x => (F64(x), 0.0))) }

test "she adds, renames, reorders and removes waters, and each is one step to undo" {
  tab = open_walking()
  set_ring(tab, "0", "0", "5")
  expect names(tab) == ["Water 1"] and tab.is_disabled("Remove it")
  tab.double_click("Add a ring")
  rename(tab, " Wallow ")
  set_ring(tab, "6", "0", "3")
  expect rows_of(tab, "visits") == ["Asha,Water 1,0,5,5,0,yes", "Asha,Wallow,6,9,3,0,no"]
  move_up(tab, "Wallow")
  expect rows_of(tab, "visits") == ["Asha,Water 1,0,2,2,0,yes", "Asha,Wallow,3,9,6,0,no"]

  expect names(tab) == ["Wallow", "Water 1"]
  tab.click(css(".water", showing: "Water 1"))
  expect tab.value("Radius (m)") == "5"
  tab.click("Remove it")
  expect names(tab) == ["Wallow"] and tab.value("Radius (m)") == "3"
  for expected in ["Wallow,Water 1", "Water 1,Wallow"] {
    tab.click("Undo")
    expect names(tab).join(",") == expected
  }
}

test "a ninth water can't be added, and a double click removes only one" {
  tab = open_walking()
  tab.click(role(:tab, "Waters"))
  for _ in 0..7 { tab.click("Add a ring") }
  expect tab.count(css(".ring")) == 8 and tab.is_disabled("Add a ring")
  tab.double_click("Remove it")
  expect names(tab).size == 7 and tab.is_enabled("Add a ring")
}

test "a name that's blank or taken is refused, with the reason" {
  tab = open_walking()
  tab.click(role(:tab, "Waters"))
  tab.click("Add a ring")
  for (name, reason) in [
    (" ", "Give the water a name."),
    ("WATER 1", "Another water has that name."),
  ] {
    rename(tab, name)
    expect latest_notice(tab) == reason and tab.value("Name of the water") == "Water 2"
  }
}
