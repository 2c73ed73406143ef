import test_tabs { BrowserTab, css, open_tab, role }
import ../page_helpers {
  download, drop_in, entries, latest_notice, open_asha, open_panel, open_pond_and_trough, rows_of,
  set_field, set_outline, set_ring,
}

with test_tabs

fn names(tab: BrowserTab) -> List<Text> {
  open_panel(tab, "Waters")
  tab.texts(css(".water strong"))
}

fn rename(tab: BrowserTab, name: Str) { set_field(tab, "Name of the water", name) }

fn move_up(tab: BrowserTab, name: Str) {
  open_panel(tab, "Waters")
  tab.focus(role(:button, "Move {name}"))
  for key in ["space", "up", "space"] { tab.press(key) }
}

// Asha walks from (0, 0) to (10, 0).
fn open_walking() -> BrowserTab { open_asha(List.filled_by(11, x => (F64(x), 0.0))) }

test "she adds, renames, reorders and removes waters, and each is one step to undo" {
  tab = open_walking()
  set_ring(tab, "0", "0", "5")
  expect names(tab) == ["Water 1"] and tab.is_disabled("Remove it")
  tab.double_click("Add a ring")
  rename(tab, " Wallow ")
  set_ring(tab, "6", "0", "3")
  expect rows_of(tab, "visits") == ["Asha,Water 1,0,5,5,0,yes", "Asha,Wallow,6,9,3,0,no"]
  move_up(tab, "Wallow")
  expect rows_of(tab, "visits") == ["Asha,Water 1,0,2,2,0,yes", "Asha,Wallow,3,9,6,0,no"]

  expect names(tab) == ["Wallow", "Water 1"]
  tab.click(css(".water", showing: "Water 1"))
  expect tab.value("Radius (m)") == "5"
  tab.click("Remove it")
  expect names(tab) == ["Wallow"] and tab.value("Radius (m)") == "3"
  for expected in ["Wallow,Water 1", "Water 1,Wallow"] {
    tab.click("Undo")
    expect names(tab).join(",") == expected
  }
}

test "a ninth water can't be added, and a double click removes only one" {
  tab = open_walking()
  open_panel(tab, "Waters")
  for _ in 0..7 { tab.click("Add a ring") }
  expect tab.count(css(".ring")) == 8 and tab.is_disabled("Add a ring")
  tab.double_click("Remove it")
  expect names(tab).size == 7 and tab.is_enabled("Add a ring")
}

test "a name that's blank or taken is refused, with the reason" {
  tab = open_walking()
  open_panel(tab, "Waters")
  tab.click("Add a ring")
  for (name, reason) in [
    (" ", "Give the water a name."),
    ("WATER 1", "Another water has that name."),
  ] {
    rename(tab, name)
    expect latest_notice(tab) == reason and tab.value("Name of the water") == "Water 2"
  }
}

test "a ring's number that's out of range is put back or brought into range, with no notice" {
  tab = open_walking()
  set_ring(tab, "0", "0", "5")
  for (label, typed, kept) in [
    ("Radius (m)", "0", "5"), ("Radius (m)", "-2", "5"), ("Center x (m)", "99999999", "10000000"),
  ] {
    set_field(tab, label, typed)
    expect tab.value(label) == kept and tab.count(css(".toast")) == 0
  }
}

test "where an outline overlaps a ring, the first in the list has the sighting" {
  tab = open_pond_and_trough(List.filled_by(11, x => x))
  pond_first: List<Text> = ["Asha,Pond,0,5,5,0,yes", "Asha,Trough,6,9,3,0,no"]
  expect rows_of(tab, "visits") == pond_first and rows_of(tab, "times") == ["Asha,8,0,10,0,2,0"]
  move_up(tab, "Trough")
  expect rows_of(tab, "visits") == ["Asha,Pond,0,2,2,0,yes", "Asha,Trough,3,9,6,0,no"]
  tab.click("Undo")
  expect rows_of(tab, "visits") == pond_first
}

test "a sighting at another water parts two visits, until that water is removed" {
  tab = open_pond_and_trough([0, 0, 0, 8, 0, 0, 0])
  open_panel(tab, "Results")
  set_field(tab, "Longest break (s)", "60")
  expect rows_of(tab, "visits") == ["Asha,Pond,0,2,2,0,yes", "Asha,Pond,4,6,2,0,yes"]
  open_panel(tab, "Waters")
  tab.click("Remove it")
  expect tab.is_disabled("Remove it")
  expect rows_of(tab, "visits") == ["Asha,Pond,0,6,4,0,yes"]
}

// The waters in order, both settings and the three CSV files.
fn everything(tab: BrowserTab) -> (List<Text>, List<List<u8>>) {
  var shown = names(tab) + tab.texts(css(".water .muted"))
  open_panel(tab, "Results")
  for label in ["Longest break (s)", "Shortest visit (s)"] { shown.push(tab.value(label)) }
  (shown, ["paths", "times", "visits"].map(what => download(tab, what).body).list())
}

test "the waters and the settings outlast a reload, and go in the study file" {
  set_time_limit(120s)
  tab = open_pond_and_trough(List.filled_by(11, x => x))
  rename(tab, "pond")
  expect names(tab) == ["Pond", "Trough"]
  rename(tab, "Étang, east")
  open_panel(tab, "Results")
  set_field(tab, "Longest break (s)", "3")
  set_field(tab, "Shortest visit (s)", "2")
  (shown, files) = everything(tab)
  expect shown == ["Pond", "Étang, east", "Ring of 5 m", "4 corners", "3", "2"]
  expect files[2].starts_with([0xef, 0xbb, 0xbf, 'a'])
  expect files[2].ends_with("Asha,\"Étang, east\",6,9,3,0,no\n")
  tab.reload()
  expect everything(tab) == (shown, files)

  study = download(tab, "study")
  for button in ["Paste positions", "Start the sample afresh"] { tab.click(button) }
  expect names(tab) == ["Water 1"]
  tab.click("Paste positions")
  drop_in(tab, study.name, study.body)
  tab.click("Open")
  expect everything(tab) == (shown, files)
}

test "no change to the waters or the settings changes a track, a ruling or a proposal" {
  set_time_limit(120s)
  tab = open_tab("/")
  tab.press("j")
  for key in ["y", "n"] { tab.press(key) }
  before = mending(tab)
  set_outline(tab, "Add an outline", "0,0 40,0 40,10 0,10")
  rename(tab, "Pan")
  move_up(tab, "Pan")
  tab.click(css(".water", showing: "Water 1"))
  tab.click("Remove it")
  open_panel(tab, "Results")
  for label in ["Longest break (s)", "Shortest visit (s)"] { set_field(tab, label, "4") }
  expect names(tab) == ["Pan"] and mending(tab) == before
}

// The study file as far as its waters, and the proposals.
fn mending(tab: BrowserTab) -> List<Text> {
  open_panel(tab, "Results")
  file = download(tab, "study").text()
  (herd, some(_)) = file.cut_text(`"waters"`) else panic("it has waters")
  open_panel(tab, "Joins")
  [Text(herd)].list() + tab.texts(css(".count")) + entries(tab)
}
