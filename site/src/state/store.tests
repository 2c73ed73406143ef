import json
import tasks
import test_tabs { BrowserTab, css, open_tab, wait }
import ../page_helpers {
  bars, entries, lane_names, latest_notice, open_panel, open_with, paste, set_field, table_of,
}
import ../rules/helpers { walk }
import ../rules/point { Point }

with test_tabs

fn lost_twice() -> List<Point> {
  walk("a", 0, 9, 0.0, 0.0, dx: 1.0)
    + walk("b", 11, 14, 11.0, 0.0, dx: 1.0)
    + walk("c", 16, 19, 16.0, 0.0, dx: 1.0)
}

fn stored_footage(tab: BrowserTab) -> saving.Footage {
  file = tab.stored_file("study/footage") else panic("a paste is saved")
  :footage(footage) = json.decode<Part>(file.text()) else panic("it's footage")
  footage
}

fn work_file(tab: BrowserTab) -> Text { "study/{saving.work_key(stored_footage(tab).id)}" }

test "the recording, the joins and the rulings outlast a reload" {
  tab = open_with(lost_twice())
  tab.click(css(".entry", showing: "Asha"))
  tab.click("Yes, join them")
  tab.click("No, forbid it")
  tab.reload()
  expect tab.texts(css(".progress p > *")) == ["14 points with 1 animal", "4 unassigned"]
  expect entries(tab).is_empty() and tab.is_visible("1 forbidden join")
}

test "undoing a paste is saved too" {
  tab = open_with(lost_twice())
  tab.click("Undo")
  tab.reload()
  expect lane_names(tab).size == 8

  // The sample also shows if nothing could be read, so this has to be an edited one.
  tab.click("Accept 183 clear joins")
  paste(tab, lost_twice())
  tab.click("Undo")
  tab.reload()
  expect tab.is_visible("34 fragments")
}

test "a second recording takes the place of the one that was saved" {
  tab = open_with(walk("z", 0, 4, 0.0, 0.0))
  paste(tab, lost_twice())
  tab.reload()
  expect tab.is_visible("Your recording · 0:19 · 18 points")
}

test "two tabs take turns, and neither's Undo erases the other's work" {
  first = open_with(lost_twice())
  second = open_tab("/")
  first.click(css(".entry", showing: "Asha"))
  second.click("Accept 2 clear joins")
  wait(1s)
  expect first.is_visible("0 unassigned") and first.count(css(".question")) == 0
  expect first.is_disabled("Undo")
  second.click("Undo")
  wait(1s)
  expect entries(first).size == 2
}

test "damaged work is reported, and the page still works" {
  tab = open_with(lost_twice())
  tab.store_file(work_file(tab), "[".bytes)
  tab.reload()
  expect latest_notice(tab) == "The saved work couldn't be read. Your next edit will replace it."
  tab.click("Accept 183 clear joins")
  tab.reload()
  expect tab.is_visible("34 fragments")
}

test "every ruling, name and setting outlasts a reload" {
  tab = open_with(lost_twice())
  tab.click("Accept 2 clear joins")
  tab.click("Asha")
  for frame in ["18", "3"] {
    tab.type("Frame", frame)
    tab.click("Cut here")
  }

  tab.click("Rename")
  set_field(tab, "Name", "Torn ear")
  set_field(tab, "Top speed (m/s)", "2.5")
  set_field(tab, "Longest gap (s)", "7")
  open_panel(tab, "Waters")
  set_field(tab, "Radius (m)", "6.5")
  saved = tab.stored_file(work_file(tab))?.text()

  tab.reload()
  expect lane_names(tab) == ["Torn ear"] and bars(tab, ".coat-1 .piece") == ["0-2"]
  expect entries(tab).is_empty() and tab.is_visible("2 forbidden joins")
  expect tab.value("Top speed (m/s)") == "2.5" and tab.value("Longest gap (s)") == "7"
  open_panel(tab, "Waters")
  expect tab.value("Radius (m)") == "6.5"

  // Saving again shows that what isn't on the screen, such as a confirmed join, came back too.
  set_field(tab, "Radius (m)", "1")
  expect tab.stored_file(work_file(tab))?.text() != saved
  set_field(tab, "Radius (m)", "6.5")
  expect tab.stored_file(work_file(tab))?.text() == saved
}

test "a paste that couldn't be saved is saved with the next edit" {
  tab = open_with(walk("z", 0, 4, 0.0, 0.0))
  tab.set_storage_full(true)
  paste(tab, lost_twice())
  tab.set_storage_full(false)
  tab.click("Accept 2 clear joins")
  tab.reload()
  expect tab.texts(css(".progress p > *")) == ["18 points with 1 animal", "0 unassigned"]
}

test "work whose points are missing is reported, and the next edit saves both" {
  tab = open_with(lost_twice())
  tab.store_file("study/footage", none)
  tab.reload()
  expect latest_notice(tab) == "The saved work couldn't be read. Your next edit will replace it."
  tab.click("Accept 183 clear joins")
  tab.reload()
  expect tab.is_visible("34 fragments")
}

test "work that was saved for another recording is reported, and isn't put on this one" {
  tab = open_with(lost_twice())
  work = tab.stored_file(work_file(tab)) else panic("a paste is saved")
  paste(tab, walk("z", 0, 4, 0.0, 0.0))
  tab.store_file(work_file(tab), work.body)
  expect latest_notice(tab) == "The saved work couldn't be read. Your next edit will replace it."
  expect tab.texts(css(".progress p > *")) == ["5 points with 1 animal", "0 unassigned"]
}

test "when one tab pastes as another edits, both end up with the new recording" {
  first = open_with(lost_twice())
  second = open_tab("/")
  first.type("Top speed (m/s)", "2")
  second.click("Paste positions")
  second.paste("Positions", table_of(walk("z", 0, 4, 0.0, 0.0)))
  _ = tasks.map([first, second], tab => {
    if tab == first { tab.press("enter") } else { tab.click("Open") }
  })

  wait(1s)
  second.reload()
  for tab in [first, second] {
    expect tab.texts(css(".progress p > *")) == ["5 points with 1 animal", "0 unassigned"]
  }

  expect first.value("Top speed (m/s)") == second.value("Top speed (m/s)")
}

test "a Redo is saved too" {
  tab = open_with(lost_twice())
  for button in ["Accept 2 clear joins", "Undo", "Redo"] { tab.click(button) }
  tab.reload()
  expect tab.texts(css(".progress p > *")) == ["18 points with 1 animal", "0 unassigned"]
}

// A full store holds the first tab's save back until after the second tab's.
test "joins that are saved late aren't put on a recording that another tab has pasted" {
  first = open_with(lost_twice())
  second = open_tab("/")
  first.set_storage_full(true)
  first.click("Accept 2 clear joins")
  first.set_storage_full(false)
  paste(second, walk("y", 0, 9, 0.0, 0.0) + walk("z", 12, 19, 900.0, 0.0))
  wait(1s)
  set_field(first, "Longest gap (s)", "7")
  second.reload()
  expect second.texts(css(".progress p > *")) == ["10 points with 1 animal", "8 unassigned"]
}

fn shown(tab: BrowserTab) -> List<Text> {
  tab.texts(css("header .summary, .progress p > *, .grid-note"))
}

type Change = join | undo | paste

test "whichever tab saves last, what's kept is a study that one of them had" {
  set_time_limit(5m)
  for late_change in Change.all {
    for has_as_many_points in [true, false] { race(late_change, has_as_many_points) }
  }
}

fn race(late_change: Change, has_as_many_points: Bool) {
  browser = "{late_change.name}-{has_as_many_points}"
  late = open_tab("/", browser: browser)
  paste(late, lost_twice())
  prompt = open_tab("/", browser: browser)
  late.set_storage_full(true)
  match late_change {
    :join => late.click("Accept 2 clear joins")
    :undo => late.click("Undo")
    :paste => paste(late, walk("w", 0, 17, 0.0, 0.0))
  }

  late.set_storage_full(false)
  unsaved = shown(late)
  first_frame = if has_as_many_points { 12 } else { 15 }
  paste(prompt, walk("y", 0, 8, 0.0, 0.0) + walk("z", first_frame, 20, 900.0, 0.0))
  had = [unsaved, shown(prompt)]
  wait(1s)
  set_field(late, "Longest gap (s)", "7")
  prompt.reload()
  expect had.has(shown(prompt)) and shown(late) == shown(prompt)
  expect prompt.value("Longest gap (s)") == "7" and latest_notice(prompt) == ""
  for tab in [late, prompt] { tab.close() }
}

test "work that was saved with no id is opened and edited, and goes when it's replaced" {
  tab = open_with(lost_twice())
  work = tab.stored_file(work_file(tab)) else panic("a paste is saved")
  footage = tab.stored_file("study/footage") else panic("a paste is saved")
  without_id = footage.text().replace(",\"id\":\"{stored_footage(tab).id}\"", "")
  tab.store_file("study/work", work.body)
  tab.store_file("study/footage", without_id.bytes)
  tab.reload()
  tab.click("Accept 2 clear joins")
  tab.reload()
  expect tab.is_visible("0 unassigned") and work_file(tab) == "study/work"
  paste(tab, walk("z", 0, 4, 0.0, 0.0))
  expect tab.stored_file("study/work") is none
}
