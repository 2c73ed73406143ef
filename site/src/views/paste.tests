import crc
import test_tabs { BrowserTab, TestFile, css, open_tab, role }
import ../page_helpers {
  download, drop_in, entries, lane_names, open_panel, open_with, paste, rows_of, set_field,
  set_ring,
}
import ../rules/helpers { walk }

with test_tabs

test "a table is described before it's opened, at the rate and scale that she gives" {
  tab = open_tab("/")
  tab.click("Paste positions")
  expect tab.is_disabled("Open")
  tab.paste("Positions", "frame,id,x,y\n10,a,0,0\n10,b,300,50\n35,a,,\n60,a,100,0")
  tab.type("Units in a meter", "100")
  expect tab.is_visible(
    "3 points in 2 fragments, over 0:02.0 and 3 m by 0.5 m. 1 row has no position."
  )
  tab.click("Open")
  expect tab.is_visible("Your recording · 0:02 · 3 points")
  expect lane_names(tab) == ["Asha", "Bahati"] and tab.count(css(".bush")) == 0
}

test "a mistake is pointed out, and the text outlasts closing the dialog" {
  tab = open_tab("/")
  tab.click("Paste positions")
  tab.paste("Positions", "frame,id,x,y\n0,a,1,north")
  expect tab.is_visible("Line 2: “north” isn't a number.") and tab.is_disabled("Open")
  tab.press("escape")
  expect tab.count(role(:dialog)) == 0 and tab.is_disabled("Undo")
  tab.click("Paste positions")
  expect tab.value("Positions") == "frame,id,x,y\n0,a,1,north"
  tab.type("Frames a second", "")
  expect tab.is_visible("Give the frames a second, from 0.001 to 1,000.")
}

test "a file can be dropped in, if it's text" {
  tab = open_tab("/")
  tab.add_file("clip.mp4", "video/mp4", [0xff, 0xfe, 0])
  tab.add_file("herd.csv", "text/csv", "time,id,x,y\n0.04,7,1,1".bytes)
  tab.click("Paste positions")
  tab.drop_files(css(".source"), ["clip.mp4"])
  expect tab.is_visible("That file isn't UTF-8 text. Save it as CSV, and try again.")
  tab.drop_files(css(".source"), ["herd.csv"])
  tab.click("Open")
  expect tab.is_visible("Your recording · 0:00 · 1 point") and tab.is_visible("frame 1")
}

test "a long paste is taken whole, without filling the field" {
  tab = open_tab("/")
  tab.click("Paste positions")
  tab.type("Positions", "id,frame,x,y")
  tab.paste("Positions", List.filled_by(5000, i => "zebra,{i},1,1").join("\n"))
  expect tab.is_visible("5,001 pasted lines")
  tab.click("Open")
  expect tab.is_visible("Your recording · 3:20 · 5,000 points")
}

test "Undo brings back the recording that was replaced" {
  tab = open_with(walk("a", 0, 9, 0.0, 0.0, dx: 1.0))
  tab.click("Asha")
  tab.click("Undo")
  expect lane_names(tab).size == 8 and tab.count(css(".selected")) == 0
  tab.click("Redo")
  expect lane_names(tab) == ["Asha"] and tab.is_disabled("Redo")
}

test "a frame rate that changes her table's times is refused, and she's told what to do" {
  tab = open_tab("/")
  tab.click("Paste positions")
  for table in [
    "time,id,x,y\n0.2,a,0.2,0\n0.3,b,0.3,0", "frame,time,id,x,y\n0,0,a,0,0\n20,2,a,0,0",
  ] {
    tab.type("Positions", table)
    tab.type("Frames a second", "25")
    expect tab.is_disabled("Open")
    expect tab.texts(css(".alert")) == [
      "This frame rate changes the table's times. Give the recording's rate. If the times are uneven or coarse, use 1,000 frames a second, or drop one of the frame and time columns.",
    ]
    tab.type("Frames a second", "10")
    expect tab.count(css(".alert.danger")) == 0 and tab.is_enabled("Open")
  }
}

test "a wrong frame rate can't pass a step of 5 m/s off as under a top speed of 2" {
  tab = open_tab("/")
  tab.click("Paste positions")
  tab.type("Positions", "time,id,x,y\n0,a,0,0\n1,a,1,0\n2.4,a,2,0\n2.6,b,3,0\n4,b,4,0\n5,b,5,0")
  tab.type("Frames a second", "1")
  expect tab.is_disabled("Open")
  tab.type("Frames a second", "5")
  tab.click("Open")
  set_field(tab, "Top speed (m/s)", "2")
  expect tab.is_visible("Your recording · 0:05 · 6 points")
    and tab.is_visible("No joins to propose")
}

test "a frame every five minutes isn't rounded to 0.003 a second" {
  tab = open_tab("/")
  tab.click("Paste positions")
  tab.type("Positions", "0,a,0,0\n12,a,1,1")
  tab.type("Frames a second", "0.003333")
  expect tab.is_disabled("Open")
    and tab.has_text(css(".alert"), "That rate needs over three decimals.")
}

test "a long paste replaces the rows that she has selected" {
  tab = open_tab("/")
  tab.click("Paste positions")
  tab.type("Positions", "0,old,9,9")
  tab.press("ctrl+a")
  tab.paste("Positions", List.filled_by(5000, i => "{i},zebra,1,1").join("\n"))
  expect tab.texts(css(".source strong")) == ["5,000 pasted lines"]
}

// This has a cut, a confirmed join, a forbidden one, a name, a ring and limits, all of her own.
fn open_worked_study() -> BrowserTab {
  tab = open_tab("/")
  fragments = [
    walk("a", 0, 9, 0.0, 0.0, dx: 0.25), walk("p", 12, 19, 3.0, 0.0, dx: 0.25),
    walk("b", 0, 9, 0.0, 9.0, dx: 0.25), walk("q", 12, 19, 3.0, 9.0, dx: 0.25),
    walk("c", 0, 9, 0.0, 18.0, dx: 0.25), walk("r", 12, 19, 3.0, 18.0, dx: 0.25),
  ]
  paste(tab, fragments.flatten(), rate: "4")
  for (name, answer) in [("Asha", "Yes, join them"), ("Bahati", "No, forbid it")] {
    tab.click(css(".entry", showing: name))
    tab.click(answer)
  }

  tab.click("Close the proposal")
  tab.click(css(".name", text: "Asha"))
  tab.type("Frame", "17")
  tab.click("Cut here")
  tab.click("Rename")
  set_field(tab, "Name", "Zoé")
  set_field(tab, "Top speed (m/s)", "2.5")
  set_field(tab, "Longest gap (s)", "7")
  set_ring(tab, "2", "1", "1.75")
  tab
}

// What the page shows of a study, and the three files that it writes.
fn everything(tab: BrowserTab) -> (List<Text>, List<TestFile>) {
  open_panel(tab, "Joins")
  var shown = lane_names(tab) + entries(tab) + tab.texts(css("summary, .progress p > *"))
  for label in ["Top speed (m/s)", "Longest gap (s)"] { shown.push(tab.value(label)) }
  open_panel(tab, "Waters")
  for label in ["Center x (m)", "Center y (m)", "Radius (m)"] { shown.push(tab.value(label)) }
  open_panel(tab, "Results")
  (shown, ["study", "paths", "times"].map(what => download(tab, what)).list())
}

test "a study that she downloaded comes back after the sample has replaced it" {
  set_time_limit(120s)
  tab = open_worked_study()
  (shown, files) = everything(tab)
  expect shown == [
    "Zoé", "Bahati", "Chiku", "0:03.0 Chiku #r Clear", "35 points with 3 animals", "19 unassigned",
    "2 forbidden joins", "2.5", "7", "2", "1", "1.75",
  ]
  expect files[1..].all(file => file.body.starts_with([0xef, 0xbb, 0xbf]))

  tab.click("Paste positions")
  tab.click("Start the sample afresh")
  tab.reload()
  tab.click("Paste positions")
  drop_in(tab, "study.json", files[0].body)
  expect tab.value("Frames a second") == "25"
  expect tab.texts(css(".alert")) == [
    "A study of 54 points, over 0:04.8 at 4 frames a second, with 3 animals and 3 rulings. It keeps its own rate and scale.",
  ]
  tab.click("Open")
  expect everything(tab) == (shown, files)

  tab.click("Undo")
  expect lane_names(tab).size == 8 and tab.is_disabled("Undo")
  tab.click("Redo")
  tab.reload()
  expect everything(tab) == (shown, files)
}

test "the dialog offers the study whenever she has something to lose, even on the sample" {
  tab = open_tab("/")
  tab.click("Paste positions")
  expect not tab.is_visible("Download the study")
  tab.click("Cancel")
  for button in ["Asha", "Cut here", "Paste positions"] { tab.click(button) }
  study = download(tab, "study")
  tab.click("Start the sample afresh")
  tab.reload()
  expect tab.is_visible("217 fragments")

  tab.click("Paste positions")
  drop_in(tab, study.name, study.body)
  tab.click("Open")
  tab.reload()
  expect tab.is_visible("218 fragments") and tab.is_visible("1 forbidden join")
}

test "a study opens whatever the rate and scale fields say" {
  tab = open_with(walk("a", 0, 9, 0.0, 0.0, dx: 1.0))
  tab.click("Paste positions")
  study = download(tab, "study")
  for nonsense in ["", "0", "fast"] {
    tab.click("Start the sample afresh")
    tab.click("Paste positions")
    for label in ["Frames a second", "Units in a meter"] { tab.type(label, nonsense) }
    drop_in(tab, study.name, study.body)
    tab.click("Open")
    expect tab.count(role(:dialog)) == 0 and tab.is_visible("Your recording · 0:09 · 10 points")
    tab.click("Paste positions")
  }
}

test "an earlier file of the recording that's open is one step to undo, and is saved" {
  tab = open_with(walk("a", 0, 9, 0.0, 0.0, dx: 1.0))
  open_panel(tab, "Results")
  study = download(tab, "study")
  for button in ["Asha", "Cut here", "Paste positions"] { tab.click(button) }
  tab.add_file(study.name, "application/json", study.body)
  tab.type(css("input[type=file]"), study.name)
  tab.click("Open")
  tab.click("Undo")
  expect tab.is_visible("6 unassigned")
  tab.click("Redo")
  tab.reload()
  expect tab.is_visible("0 unassigned")
}

test "a study file that's cut off, or has an animal in two places, changes nothing" {
  set_time_limit(120s)
  tab = open_worked_study()
  (shown, files) = everything(tab)
  whole = files[0].text()
  clashing = whole.replace(`"tracks":[0,1,`, `"tracks":[0,0,`)
  body = (clashing.cut(':').1 else panic("it's JSON")).cut_last(',').0
  resealed = "{clashing.cut_last(':').0}:{crc.crc32(0, body)}\}"
  tab.click("Paste positions")
  for (file, message) in [
    (Text(whole.first_bytes(whole.size / 2)), "This study file is damaged"),
    (resealed, "This study file breaks a rule"),
    (clashing, "This study file is damaged"),
  ] {
    drop_in(tab, "study.json", file)
    expect tab.has_text(css(".alert.danger"), message) and tab.is_disabled("Open")
    tab.press_in("Frames a second", "enter")
  }

  tab.click("Cancel")
  expect everything(tab) == (shown, files)
  tab.reload()
  expect everything(tab) == (shown, files)
}

// Replaces what's in the dialog with so many rows.
fn paste_rows(tab: BrowserTab, headings: Str, count: Size, row: fn(Int) -> Text) {
  tab.type("Positions", "")
  tab.paste("Positions", "{headings}\n{List.filled_by(count, i => row(i)).join("\n")}")
}

// Asha stands at (0, 0) for a minute. `cells` gives each second's cells, up to the id.
fn paste_minute(tab: BrowserTab, headings: Str, cells: fn(Int) -> Text) {
  paste_rows(tab, "{headings},id,x,y", 61, i => "{cells(i)},a,0,0")
}

fn expect_only_opens_at_one_frame_a_second(tab: BrowserTab) {
  tab.type("Frames a second", "25")
  expect tab.is_disabled("Open") and tab.count(css(".alert")) == 1
  expect tab.texts(css(".alert.danger"))[0].starts_with("This frame rate changes the table's times")
  tab.type("Frames a second", "1")
  expect tab.texts(css(".alert")) == ["61 points in 1 fragment, over 1:00.0 and 0 mm by 0 mm."]
}

test "a minute at the water stays a minute, however the heading gives its unit" {
  set_time_limit(120s)
  tab = open_tab("/")
  for (heading, each_second) in [
    ("time_ms", 1000), ("Time [ms]", 1000), ("Time ms", 1000), ("Time [s]", 1), ("time_sec", 1),
  ] {
    tab.click("Paste positions")
    paste_minute(tab, "frame,{heading}", i => "{i},{each_second * i}")
    expect_only_opens_at_one_frame_a_second(tab)
    tab.click("Open")
    set_ring(tab, "0", "0", "5")
    expect rows_of(tab, "times") == ["Asha,60,0,60,0,1,0"]
  }
}

test "before she opens a table, she's told which times the rate wasn't checked against" {
  tab = open_tab("/")
  tab.click("Paste positions")
  for heading in ["timestamp", "time (ticks)"] {
    paste_minute(tab, "frame,{heading}", i => "{i},{1000 * i}")
    expect tab.is_enabled("Open")
    expect tab.texts(css(".alert")) == [
      "61 points in 1 fragment, over 0:02.4 and 0 mm by 0 mm.",
      "The frame rate wasn't checked against the column “{heading}”. Make sure that it's the recording's rate.",
    ]
  }

  paste_minute(tab, "frame,timestamp,Local time", i => "{i},{1000 * i},06:00")
  expect tab.texts(css(".alert.warning"))[0].contains("the columns “timestamp” and “Local time”.")
  paste_minute(tab, "frame", i => "{i}")
  expect tab.texts(css(".alert")) == ["61 points in 1 fragment, over 0:02.4 and 0 mm by 0 mm."]
  paste_minute(tab, "frame,time,timestamp", i => "{i},{i},{1000 * i}")
  expect_only_opens_at_one_frame_a_second(tab)
}

fn open_dialog_at_one_frame_a_second() -> BrowserTab {
  tab = open_tab("/")
  tab.click("Paste positions")
  tab.type("Frames a second", "1")
  tab
}

test "of two columns of times, the one that's headed time checks the rate" {
  tab = open_dialog_at_one_frame_a_second()
  paste_minute(tab, "frame,t,time", i => "{i},{2 * i},{i}")
  expect tab.texts(css(".alert")) == ["61 points in 1 fragment, over 1:00.0 and 0 mm by 0 mm."]
  expect tab.is_enabled("Open")
  tab.type("Frames a second", "0.5")
  expect tab.is_disabled("Open")
  expect tab.has_text(css(".alert.danger"), "This frame rate changes the table's times.")
}

test "a unit of length is passed over in round brackets, and otherwise hides its column" {
  tab = open_dialog_at_one_frame_a_second()
  for (x, said) in [
    ("x [cm]", "The first line has to name a column x, as in frame,id,x,y."),
    ("x_cm", "The first line has to name a column x, as in frame,id,x,y."),
    ("x (cm)", "10 points in 1 fragment, over 0:09.0 and 900 m by 0 mm."),
  ] {
    paste_rows(tab, "frame,id,{x},y (cm)", 10, i => "{i},a,{100 * i},0")
    expect tab.texts(css(".alert")) == [Text(said)]
  }

  tab.type("Units in a meter", "0.0015")
  expect tab.texts(css(".alert"))
    == ["That scale needs over three decimals. Give x and y in meters."]
}

test "-1, N/A and None are ordinary ids, and NA is no id" {
  tab = open_dialog_at_one_frame_a_second()
  for (id, fragments) in [
    ("-1", "1 fragment"), ("N/A", "1 fragment"), ("None", "1 fragment"), ("NA", "5 fragments"),
  ] {
    paste_rows(tab, "frame,id,x,y", 5, i => "{i},{id},0,0")
    expect tab.has_text(css(".alert"), "5 points in {fragments},")
  }
}
