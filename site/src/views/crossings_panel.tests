import test_tabs { BrowserTab, css, role }
import ../page_helpers { entries, line, open_with, set_field }
import ../rules/helpers { muddled_cross }

with test_tabs

fn open_crossing() -> BrowserTab {
  tab = open_with(muddled_cross().recording.points)
  tab.click(role(:tab, "Crossings 1"))
  expect entries(tab) == ["0:05.0 Asha Bahati Muddled"]
  tab.click("Review the crossings")
  tab
}

fn set_top_speed(tab: BrowserTab, typed: Str) {
  tab.click(role(:tab, "Joins 0"))
  set_field(tab, "Top speed (m/s)", typed)
}

test "swapping a muddled crossing sends each animal along the dashes" {
  tab = open_crossing()
  expect tab.is_visible("They pass 0.5 m apart, and would run more smoothly along the dashes.")
  (asha, bahati) = (line(tab, ".whole.coat-1"), line(tab, ".whole.coat-2"))
  expect line(tab, ".swapped:nth-child(3)") == asha[1..5] + bahati[5..9]
  tab.click("Yes, swap tails")
  expect line(tab, ".whole.coat-1") == asha[..5] + bahati[5..]
  expect tab.is_visible("No crossings in doubt")
}

test "keeping a crossing changes no path, and Undo asks again" {
  tab = open_crossing()
  asha = line(tab, ".whole.coat-1")
  tab.click("No, keep them")
  expect line(tab, ".whole.coat-1") == asha and tab.is_visible("No crossings in doubt")

  // A lane's bar breaks at a confirmed join, and she has confirmed one for each animal.
  expect tab.count(css(".coat-1 .piece")) == 2 and tab.count(css(".coat-2 .piece")) == 2
  tab.click("Undo")
  expect entries(tab).size == 1
}

test "an open question goes when its recording does" {
  tab = open_crossing()
  tab.click("Undo")
  tab.click("Review the crossings")
  tab.click("Redo")
  expect tab.count(css(".question, .proposed")) == 0 and entries(tab).size == 1
}

// Each step of the swap is just over 1.118 m, in a second.
test "a crossing is listed only while its swap keeps to her top speed" {
  tab = open_crossing()
  set_top_speed(tab, "1.118")
  tab.click(role(:tab, "Crossings 0"))
  expect tab.is_visible("No crossings in doubt") and entries(tab).is_empty()
  set_top_speed(tab, "1.119")
  tab.click(role(:tab, "Crossings 1"))
  tab.click("Review the crossings")
  tab.click("Yes, swap tails")
  expect tab.count(css(".coat-1 .piece")) == 2
}
