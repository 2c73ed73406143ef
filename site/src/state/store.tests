import test_tabs { css, open_tab, wait }
import ../page_helpers { entries, lane_names, latest_notice, open_with, paste }
import ../rules/helpers { walk }
import ../rules/recording { Point }

with test_tabs

fn lost_twice() -> List<Point> {
  walk("a", 0, 9, 0.0, 0.0, dx: 1.0)
    + walk("b", 11, 14, 11.0, 0.0, dx: 1.0)
    + walk("c", 16, 19, 16.0, 0.0, dx: 1.0)
}

test "the recording, the joins and the rulings outlast a reload" {
  tab = open_with(lost_twice())
  tab.click(css(".entry", showing: "Asha"))
  tab.click("Yes, join them")
  tab.click("No, forbid it")
  tab.reload()
  expect tab.texts(css(".progress p > *")) == ["14 points with 1 animal", "4 unassigned"]
  expect entries(tab).is_empty() and tab.is_visible("1 forbidden join")
}

test "undoing a paste is saved too" {
  tab = open_with(lost_twice())
  tab.click("Undo")
  tab.reload()
  expect lane_names(tab).size == 8

  // The sample also shows if nothing could be read, so this has to be an edited one.
  tab.click("Accept 183 clear joins")
  paste(tab, lost_twice())
  tab.click("Undo")
  tab.reload()
  expect tab.is_visible("34 fragments")
}

test "a second recording takes the place of the one that was saved" {
  tab = open_with(walk("z", 0, 4, 0.0, 0.0))
  paste(tab, lost_twice())
  tab.reload()
  expect tab.is_visible("Your recording · 0:19 · 18 points")
}

test "two tabs take turns, and neither's Undo erases the other's work" {
  first = open_with(lost_twice())
  second = open_tab("/")
  first.click(css(".entry", showing: "Asha"))
  second.click("Accept 2 clear joins")
  wait(1s)
  expect first.is_visible("0 unassigned") and first.count(css(".question")) == 0
  expect first.is_disabled("Undo")
  second.click("Undo")
  wait(1s)
  expect entries(first).size == 2
}

test "damaged work is reported, and the page still works" {
  tab = open_with(lost_twice())
  tab.store_file("study/work", "[".bytes)
  tab.reload()
  expect latest_notice(tab) == "The saved work couldn't be read. Your next edit will replace it."
  tab.click("Accept 183 clear joins")
  tab.reload()
  expect tab.is_visible("34 fragments")
}
