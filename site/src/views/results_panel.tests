import csv
import test_tabs { BrowserTab, css, open_tab, role }
import ../earlier_work { before_waters }
import ../page_helpers {
  bars, download, latest_notice, open_in_and_out, open_panel, open_with, rows_of, set_field,
  set_ring,
}
import ../rules/helpers { walk }
import ../rules/point { Frame }

with test_tabs

// The ring is 4 m round (10, 0). Asha walks through it. Bahati stands in it, and comes back after a
// gap as c.
fn open_results() -> BrowserTab {
  tab = open_with(
    walk("a", 0, 19, 0.0, 0.0, dx: 1.0) + walk("b", 0, 11, 10.0, 3.0) + walk("c", 15, 19, 10.0, 3.0)
  )
  set_ring(tab, "10", "0", "4")
  open_panel(tab, "Results")
  tab
}

fn times(tab: BrowserTab) -> Text { tab.texts(css("tbody td")).join(" ") }

test "time in the pile goes to an animal when it's joined, along with the gap" {
  tab = open_results()
  expect times(tab) == "Asha 0:08.0 0:00.0 0:00.0 0:00.0 1 Bahati 0:11.0 0:00.0 0:00.0 0:00.0 1"
  expect tab.texts(css(".left")) == ["Another 0:04.0 at the water is still in the pile."]
  expect bars(tab, ".visit") == ["6-14", "0-11"]
  expect tab.texts(css(".unanswered")) == ["These may change: 1 proposal is unanswered."]
  tab.click(role(:tab, "Joins 1"))
  tab.click("Accept 1 clear join")
  open_panel(tab, "Results")
  expect times(tab) == "Asha 0:08.0 0:00.0 0:00.0 0:00.0 1 Bahati 0:19.0 0:03.0 0:00.0 0:00.0 1"
    and tab.count(css(".left, .unanswered")) == 0
}

test "the files have the times, and every point" {
  tab = open_results()
  (times_file, paths_file) = (download(tab, "times").text(), download(tab, "paths").text())
  (totals, paths) = (times_file.lines(), paths_file.lines())
  expect tab.downloads().size == 2
  expect totals == [
    "animal,seconds_at_water,of_which_unseen,seconds_tracked,seconds_left_out,visits,seconds_passing",
    "Asha,8,0,19,0,1,0", "Bahati,11,0,11,0,1,0",
  ]
  expect paths.size == 1 + 37
    and paths[4] == "Asha,3,3,3,0,seen,a"
    and paths[37] == ",19,19,10,3,seen,c"
}

// Takes the ring's edge from 4 m out to about 6.5 m.
fn widen_ring(tab: BrowserTab) {
  (map, ring) = (tab.bounding_box(css(".map")), tab.bounding_box(css(".ring")))
  tab.hover(css(".knob-edge .disc"))
  tab.pointer_down()
  tab.point_at(
    css(".map"),
    ring.x - map.x + ring.width * 10.5 / 8.0,
    ring.y - map.y + ring.height / 2.0,
  )
}

test "dragging the ring changes the times at once, and is one step to undo" {
  tab = open_results()
  widen_ring(tab)
  expect times(tab).starts_with("Asha 0:12.0")
  tab.pointer_up()
  expect times(tab).starts_with("Asha 0:12.0")
  tab.click("Undo")
  open_panel(tab, "Waters")
  expect tab.value("Radius (m)") == "4"
}

test "a drag that's interrupted leaves the ring where it was" {
  tab = open_results()
  open_panel(tab, "Waters")
  tab.finger_down(css(".knob-center .disc"), 5.0, 5.0)
  tab.finger_move(css(".map"), 100.0, 100.0)
  expect tab.value("Center x (m)") != "10"
  tab.cancel_touch()
  expect tab.value("Center x (m)") == "10"
}

test "the file has the times that the table shows, for every animal of the sample" {
  tab = open_tab("/")
  tab.click("Accept 183 clear joins")
  open_panel(tab, "Results")
  set_field(tab, "Shortest visit (s)", "5")
  rows = csv.rows(download(tab, "times").text(), ',')[1..].map(row => {
    figures = [1, 2, 4, 6].map(column => clock(row[column].to_float() else -1.0))
    "{row[0]} {figures.join(" ")} {row[5]}"
  })

  expect rows.size == 8 and rows.join(" ") == times(tab)
}

fn set_longest_gap(tab: BrowserTab, seconds: Str) {
  open_panel(tab, "Joins")
  set_field(tab, "Longest gap (s)", seconds)
  open_panel(tab, "Results")
}

// One animal is seen in these frames, in the middle of a ring of 5 m.
fn open_standing(frames: [Frame]) -> BrowserTab {
  tab = open_with(frames.flat_map(frame => walk("a", frame, frame, 0.0, 0.0)))
  set_ring(tab, "0", "0", "5")
  open_panel(tab, "Results")
  tab
}

test "an hour out of sight isn't time at the water, for an animal or for the pile" {
  tab = open_standing([0, 1, 2, 12, 13, 24, 25, 3625, 3626])
  for (longest_gap, row) in [
    ("11", "Asha,26,19,3626,3600,2,0"), ("0.5", "Asha,5,0,3626,3621,4,0"),
    ("10", "Asha,15,9,3626,3611,3,0"),
  ] {
    set_longest_gap(tab, longest_gap)
    expect download(tab, "times").text()
      == "animal,seconds_at_water,of_which_unseen,seconds_tracked,seconds_left_out,visits,seconds_passing\n{row}\n"
  }

  expect times(tab) == "Asha 0:15.0 0:09.0 1:00:11.0 0:00.0 3"
  expect tab.has_text(
    css(".panel .summary"),
    "A gap over the Longest gap, 10 s under Joins, is left out.",
  )
  tab.click(css(".name"))
  tab.click("Send to pile")
  expect tab.texts(css(".left")) == ["Another 0:15.0 at the water is still in the pile."]
}

test "the blue line breaks at a gap that's left out, and the paths file keeps its rows" {
  tab = open_standing([0, 1, 2, 6, 7, 12, 17, 18, 19])
  for (longest_gap, lines) in [("5", "0-19"), ("4.999", "0-7 17-19")] {
    set_longest_gap(tab, longest_gap)
    expect bars(tab, ".visit").join(" ") == lines
    tab.click("Download the paths")
  }

  expect tab.downloads()[0] == tab.downloads()[1]
}

test "a file with Zoé in it is marked as UTF-8, and the paths still paste back" {
  tab = open_with(walk("a", 0, 1, 0.0, 0.0) + walk("b", 2, 3, 0.0, 0.0))
  for button in ["Asha", "Rename"] { tab.click(button) }
  set_field(tab, "Name", "Zoé")
  tab.click("Accept 1 clear join")
  open_panel(tab, "Results")
  for button in ["Download the paths", "Download the times"] { tab.click(button) }
  expect tab.downloads().map(file => file.body.starts_with([0xef, 0xbb, 0xbf, 'a'])) == [true, true]

  // It's one fragment only if the first heading is still read as animal.
  paths = tab.downloads()[0]
  tab.add_file(paths.name, "text/csv", paths.body)
  tab.click("Paste positions")
  tab.paste("Positions", paths.text())
  expect tab.has_text(css(".alert"), "4 points in 1 fragment,")
  tab.drop_files(css(".source"), [paths.name])
  expect tab.is_visible("paths.csv") and tab.has_text(css(".alert"), "4 points in 1 fragment,")
}

test "the sample's files have no byte-order mark" {
  tab = open_tab("/")
  open_panel(tab, "Results")
  for button in ["Download the paths", "Download the times"] { tab.click(button) }
  expect tab.downloads().map(file => file.body.starts_with("animal,")) == [true, true]
}

test "the longest break joins runs, and then the shortest visit leaves out what's only passing" {
  tab = open_in_and_out(18)
  expect ["Longest break (s)", "Shortest visit (s)"].map(label => tab.value(label)) == ["0", "0"]
  expect rows_of(tab, "times") == ["Asha,6,0,17,0,3,0"]
  set_field(tab, "Longest break (s)", "2.999")
  expect rows_of(tab, "times") == ["Asha,6,0,17,0,3,0"]
  set_field(tab, "Longest break (s)", "3")
  expect rows_of(tab, "times") == ["Asha,6,0,17,0,2,0"]
  set_field(tab, "Shortest visit (s)", "5")
  expect rows_of(tab, "times") == ["Asha,5,0,17,0,1,1"]
  expect rows_of(tab, "visits") == ["Asha,Water 1,1,9,5,0,no"]

  set_field(tab, "Shortest visit (s)", "5.001")
  expect rows_of(tab, "times") == ["Asha,0,0,17,0,0,6"] and tab.count(css(".visit")) == 0
  expect download(tab, "visits").text()
    == "animal,water,arrival,departure,seconds_at_water,of_which_unseen,cut_short\n"
  tab.click(css(".name"))
  tab.click("Send to pile")
  expect tab.texts(css(".left")) == ["Another 0:06.0 at the water is still in the pile."]
}

test "the blue line has neither a visit's breaks nor passing time, and a setting is one step" {
  tab = open_in_and_out(20)
  set_field(tab, "Longest break (s)", "3")
  set_field(tab, "Shortest visit (s)", "5")
  expect bars(tab, ".visit") == ["1-4", "7-9"]
  tab.click("Undo")
  expect bars(tab, ".visit") == ["1-4", "7-9", "15-16"] and tab.value("Longest break (s)") == "3"
}

test "each setting takes 0 to 86,400 seconds" {
  tab = open_in_and_out(18)
  for label in ["Longest break (s)", "Shortest visit (s)"] {
    for (typed, kept) in [("86400", "86400"), ("0", "0"), ("-0.001", "0"), ("86400.001", "0")] {
      set_field(tab, label, typed)
      expect tab.value(label) == kept
    }

    expect latest_notice(tab) == "The {label.cut('(').0.lower_ascii()}has to be from 0 to 86,400."
  }
}

test "the visits are listed by lane, and then by arrival" {
  tab = open_with(
    walk("a", 0, 9, 9.0, 0.0, dx: -1.0)
      + walk("a", 10, 19, 9.0, 0.0, dx: -1.0)
      + walk("b", 0, 19, 0.0, 1.0)
  )
  set_ring(tab, "0", "0", "5")
  expect rows_of(tab, "visits")
    == ["Asha,Water 1,4,9,5,0,no", "Asha,Water 1,14,19,5,0,yes", "Bahati,Water 1,0,19,19,0,yes"]
}

fn expect_earlier_times(tab: BrowserTab) {
  expect rows_of(tab, "times") == ["Asha,15,9,3626,3611,3,0"]
  for seconds in ["0", "60"] {
    set_field(tab, "Longest break (s)", seconds)
    expect rows_of(tab, "visits") == [
      "Asha,Water 1,0,13,13,9,yes",
      "Asha,Water 1,24,25,1,0,yes",
      "Asha,Water 1,3625,3626,1,0,yes",
    ]
  }

  set_field(tab, "Shortest visit (s)", "2")
  tab.reload()
  expect rows_of(tab, "times") == ["Asha,13,9,3626,3611,1,2"]
}

test "an earlier study file opens with the same times" {
  tab = open_tab("/")
  before_waters.open_as_file(tab)
  expect_earlier_times(tab)
}

test "earlier work in the browser opens with the same times" {
  tab = open_tab("/")
  before_waters.open_as_saved(tab)
  expect_earlier_times(tab)
}
