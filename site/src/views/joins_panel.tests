import test_tabs { BrowserTab, css, in_row, role, wait }
import ../page_helpers { bars, entries, latest_notice, line, open_with, paste_table, set_field }
import ../rules/helpers { rest_at_water, walk, walk_to_water }

with test_tabs

// Two animals walk side by side and vanish together, so their joins are close calls. Far off, a
// third is lost for a moment.
fn open_three() -> BrowserTab {
  open_with(
    [
      walk("a", 0, 9, 0.0, 0.0, dx: 1.0),
      walk("b", 0, 9, 0.0, 0.4, dx: 1.0),
      walk("c", 0, 12, 0.0, 20.0, dx: 1.0),
      walk("p", 13, 19, 13.0, 0.0, dx: 1.0),
      walk("q", 13, 19, 13.0, 0.4, dx: 1.0),
      walk("r", 14, 19, 14.0, 20.0, dx: 1.0),
    ].flatten()
  )
}

test "the clear joins are accepted together, and the doubtful ones are left" {
  tab = open_three()
  expect entries(tab)
    == ["0:13.0 Asha #p Close call", "0:13.0 Bahati #q Close call", "0:14.0 Chiku #r Clear"]
  expect tab.texts(css(".progress p > *")) == ["33 points with 3 animals", "20 unassigned"]
  tab.double_click("Accept 1 clear join")
  expect latest_notice(tab) == "Made 1 join." and entries(tab).size == 2
  expect tab.texts(css(".progress p > *")) == ["39 points with 3 animals", "14 unassigned"]
  expect bars(tab, ".coat-3 .piece") == ["0-12", "14-19"]
}

test "a proposal is shown on the map, with its figures and its rivals" {
  tab = open_three()
  tab.click("Review 2 doubtful joins")
  expect tab.texts(css(".facts dd")) == ["4 s", "1 m/s", "0°"] and tab.value("Frame") == "9"
  expect line(tab, ".proposed .link") == ["390.8,16", "464.4,16"]
  expect tab.count(css(".rival")) == 2
  expect tab.attribute(css(".marker.unseen"), "aria-label") == "#p"
    and tab.texts(css(".map text")).has("#p")
  tab.set_frame_rate(5)
  tab.click("Watch it")
  expect tab.value("Frame") == "7"
  wait(10s)
  expect tab.value("Frame") == "15"
}

test "a double click answers one proposal, and the review ends with the doubtful ones" {
  tab = open_three()
  tab.click("Review 2 doubtful joins")
  tab.double_click("Yes, join them")
  expect entries(tab) == ["0:13.0 Bahati #q Clear", "0:14.0 Chiku #r Clear"]
  expect tab.is_visible("Accept 2 clear joins")
}

test "a forbidden join isn't proposed again until she allows it" {
  tab = open_three()
  tab.click(css(".entry", showing: "Chiku"))
  tab.click("No, forbid it")
  expect entries(tab) == ["0:13.0 Asha #p Close call", "0:13.0 Bahati #q Close call"]
  tab.click("1 forbidden join")
  expect tab.texts(css(".forbidden .tag")) == ["Chiku", "#r"]
  tab.click("Allow")
  expect entries(tab).size == 3
}

test "the proposals follow the top speed and the longest gap" {
  tab = open_three()
  set_field(tab, "Longest gap (s)", "3")
  expect entries(tab) == ["0:14.0 Chiku #r Clear"]
  set_field(tab, "Top speed (m/s)", "0")
  expect latest_notice(tab) == "The top speed has to be from 0.001 to 1,000."
  expect entries(tab).size == 1 and tab.value("Top speed (m/s)") == "3"
  set_field(tab, "Top speed (m/s)", "0.9")
  expect tab.is_visible("No joins to propose")
}

test "Skip goes round the list, and changes nothing" {
  tab = open_three()
  tab.click("Review 2 doubtful joins")
  for next in ["Bahati", "Chiku", "Asha"] {
    tab.click("Skip")
    expect tab.texts(css(".question .tag"))[0] == next
  }

  expect entries(tab).size == 3
}

test "allowing one forbidden join leaves the others forbidden" {
  tab = open_three()
  for name in ["Chiku", "Asha"] {
    tab.click(css(".entry", showing: name))
    tab.click("No, forbid it")
  }

  tab.click("2 forbidden joins")
  tab.click(in_row("Chiku", "Allow"))
  expect tab.texts(css(".forbidden .tag")) == ["Asha", "#p"]
}

test "a longest gap isn't rounded, up or down" {
  tab = open_with(walk("a", 0, 4, 0.0, 0.0, dx: 1.0) + walk("b", 6, 9, 6.0, 0.0, dx: 1.0))
  set_field(tab, "Top speed (m/s)", "2")
  for (longest_gap, joins) in [("1.5", 0), ("2", 1), ("1.999", 0)] {
    set_field(tab, "Longest gap (s)", longest_gap)
    expect entries(tab).size == joins
  }

  // At 4 frames a second, the same gap is half a second.
  paste_table(tab, "0,a,0,0\n1,a,0,0\n3,b,0,0\n4,b,0,0", rate: "4")
  for (longest_gap, joins) in [("0.499", 0), ("0.5", 1)] {
    set_field(tab, "Longest gap (s)", longest_gap)
    expect entries(tab).size == joins
  }
}

// The join from a to b is 22.7 m in 10 s, but b has moved aside and turned round.
test "with nothing to propose, the page says that no join looks likely, and not that none fits" {
  tab = open_with(walk("a", 0, 9, 0.0, 0.0, dx: 1.0) + walk("b", 19, 28, -8.0, 15.0, dx: -1.0))
  expect tab.value("Top speed (m/s)") == "3" and tab.value("Longest gap (s)") == "10"
  expect tab.texts(css(".panel .summary > *")) == ["No joins to propose", "No join looks likely."]
}

test "after half an hour's rest, the walk's joins and its muddle are listed, and can be taken" {
  set_time_limit(120s)
  tab = open_with(walk_to_water() + rest_at_water(1829))
  set_field(tab, "Top speed (m/s)", "3")
  expect tab.is_visible("12 gaps to mend")
  tab.click("Accept 12 clear joins")
  expect latest_notice(tab) == "Made 12 joins."
  tab.click(role(:tab, "Crossings 1"))
  expect tab.texts(css(".entry .badge")) == ["Muddled"]
}
