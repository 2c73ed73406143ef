import test_tabs { BrowserTab, css, open_blank_tab, open_tab, role, wait }
import ./page_helpers { open_panel, open_with, set_field }
import ./rules/helpers { muddled_cross, walk }

with test_tabs

test "the replay runs at the chosen speed, pauses, and steps by a frame" {
  tab = open_tab("/")
  tab.type("Frame", "0")
  expect tab.texts(css(".marker")).size == 8
  tab.type("Speed of the replay", "4")
  tab.click("Play")
  wait(2040ms)
  tab.click("Pause")
  wait(1s)
  expect tab.texts(css(".clock > *")) == ["0:08.0", "frame 40"]
  tab.click("Step back")
  expect tab.texts(css(".clock > *")) == ["0:07.8", "frame 39"]
}

test "the replay stops at the end, and then plays from the start" {
  tab = open_tab("/")
  tab.type("Frame", "898")
  tab.click("Play")
  wait(1s)
  expect tab.value("Frame") == "900"
  tab.click("Play")
  expect tab.value("Frame") == "0"
}

test "the sample has a lane for each zebra, and every other fragment is in the pile" {
  tab = open_tab("/")
  expect tab.texts(css(".name")).join(" ") == "Asha Bahati Chiku Dalila Enzi Faraji Gimbi Hodari"
  expect tab.is_visible("217 fragments") and tab.count(css(".grip")) == 217
  tab.click("Chiku")
  expect tab.count(css(".lane.selected.coat-3")) == 1 and tab.count(css(".chosen.coat-3")) == 1
}

test "dragging along the lanes scrubs, until the pointer is let go" {
  tab = open_tab("/")
  width = tab.bounding_box(css(".window")).width
  tab.point_at(css(".window"), width * 90.5 / 901.0, 10.0)
  tab.pointer_down()
  expect tab.value("Frame") == "90"
  tab.point_at(css(".window"), width * 450.5 / 901.0, 10.0)
  tab.pointer_up()
  tab.point_at(css(".window"), 0.0, 10.0)
  expect tab.value("Frame") == "450"
}

test "stretched lanes follow the playhead" {
  tab = open_tab("/")
  tab.type("Frame", "0")
  expect tab.texts(css(".ruler span")) == ["0:00", "0:30", "1:00", "1:30", "2:00", "2:30", "3:00"]
  for _ in 0..3 { tab.click("Stretch the lanes") }
  tab.type("Frame", "600")
  expect tab.texts(css(".ruler span")) == ["1:50", "1:55", "2:00", "2:05", "2:10"]
}

test "in stretched lanes, the playhead stays in sight and a press goes to the frame under it" {
  tab = open_with(walk("a", 0, 79, 0.0, 0.0, dx: 1.0))
  tab.type("Frame", "0")
  for _ in 0..2 { tab.click("Stretch the lanes") }
  tab.type("Frame", "50")

  // The lanes now show frames 40 to 59.
  (window, playhead) = (tab.bounding_box(css(".window")), tab.bounding_box(css(".playhead")))
  expect (playhead.x + playhead.width / 2.0).is_near(window.x + window.width / 2.0, 1.0)
  tab.point_at(css(".window"), window.width * 5.5 / 20.0, 10.0)
  tab.pointer_down()
  tab.pointer_up()
  expect tab.value("Frame") == "45"
}

test "the page fits a phone" {
  tab = open_blank_tab()
  tab.resize(360, 740)
  tab.visit("/")
  tab.click("Asha")
  for panel in ["Joins 212", "Crossings 7", "Waters", "Results"] {
    tab.click(role(:tab, panel))
    expect not tab.overflows_horizontally(css("html"))
  }
}

test "the top speed, the Jitter and the longest gap stay in line in a narrow panel" {
  tab = open_tab("/")
  for width in [800, 320] {
    tab.resize(width, 800)
    [speed, jitter, gap] = tab.bounding_boxes(css(".fields input")) else panic("there are three")
    expect speed.y == jitter.y and jitter.y == gap.y and gap.x + gap.width <= F64(width)
    expect not tab.overflows_horizontally(css(".fields"))
  }
}

fn map_height(tab: BrowserTab) -> F64 { tab.bounding_box(css(".map")).height }

test "on a phone the map is at least 240 px high, however the window came to that size" {
  set_time_limit(120s)
  for (width, height) in [(390, 800), (320, 568), (667, 375), (800, 360)] {
    for was_wide in [false, true] {
      tab = open_blank_tab(browser: "{width}-{was_wide}")
      if was_wide { tab.resize(1280, 800) } else { tab.resize(width, height) }
      tab.visit("/")
      tab.resize(width, height)
      expect map_height(tab) >= 240.0

      // The lanes keep their room too, and the panels can still be reached.
      (lanes, stage) = (tab.bounding_box(css(".timeline")), tab.bounding_box(css(".stage")))
      expect lanes.height >= 100.0 and lanes.y + lanes.height <= stage.y + stage.height
      open_panel(tab, "Results")
      tab.click("Download the times")
      expect tab.downloads().size == 1
      tab.close()
    }
  }
}

test "the divider leaves the map 240 px on a phone, and 120 on a larger screen" {
  tab = open_tab("/")
  for (width, least) in [(1280, 120.0), (390, 240.0)] {
    tab.resize(width, 800)
    tab.press_in(css("[role=separator]"), "home")
    expect map_height(tab) == least
  }
}

test "notices keep off the lanes' names and the pile, however many there are" {
  set_time_limit(120s)
  for (width, height) in [(1280, 800), (1024, 560), (360, 740), (320, 568)] {
    tab = open_blank_tab(browser: "{width}")
    tab.resize(width, height)
    tab.visit("/")
    for count in 1..=7 {
      set_field(tab, "Longest gap (s)", "-{count}")
      (lanes, notices) = (tab.bounding_box(css(".lanes")), tab.bounding_box(css(".toasts")))
      expect tab.count(css(".toast")) == count
      expect notices.y + notices.height <= lanes.y or notices.y >= lanes.y + lanes.height
      newest = tab.bounding_boxes(css(".toast"))[0]
      expect 0.0 <= newest.y and newest.y + newest.height <= F64(height)
    }

    tab.close()
  }
}

test "nothing that she might click or type breaks the page" {
  set_time_limit(120s)
  tab = open_with(muddled_cross().recording.points + walk("c", 11, 14, 11.0, 5.5, dx: 1.0, dy: 0.5))
  tab.set_frame_rate(4)
  tab.run_random_steps(150)
}

test "a double click on any button that edits is one step" {
  set_time_limit(120s)
  tab = open_tab("/")
  in_sight = tab.value("Frame")
  tab.press("j")
  for _ in 0..10 { tab.press("n") }
  tab.click("10 forbidden joins")
  for button in [css(".forbidden li:first-child button"), "Yes, join them", "No, forbid it"] {
    expect_one_step(tab, button)
  }

  tab.click("Close the proposal")
  expect_one_step(tab, css("button", showing: "clear joins"))
  tab.type("Frame", in_sight)
  tab.click(css(".name.coat-1"))
  for button in ["Cut here", "Send to pile"] { expect_one_step(tab, button) }

  // The toolbar shrank, so the second click went to the map, and let go of the track.
  tab.click(css(".name.coat-1"))
  tab.click("Send to pile")
  expect_one_step(tab, "Make it an animal")
  open_panel(tab, "Crossings")
  tab.press("j")
  for button in ["Yes, swap tails", "No, keep them"] { expect_one_step(tab, button) }
}

fn expect_one_step(tab: BrowserTab, button: Str) {
  counts = css(".progress p, .count, summary")
  before = tab.texts(counts)
  wait(1s)
  tab.double_click(button)
  expect tab.texts(counts) != before
  tab.press("ctrl+z")
  expect tab.texts(counts) == before
}

test "in a window of any size, each dialog opens with its top in sight" {
  set_time_limit(120s)
  tab = open_with(walk("a", 0, 9, 0.0, 0.0, dx: 1.0))
  tab.click("Asha")
  for (width, height) in [(1280, 800), (1024, 560), (390, 800), (320, 568), (667, 375)] {
    tab.resize(width, height)
    for button in ["Help", "Paste positions", "Rename"] {
      wait(1s)
      tab.click(button)
      (dialog, first) =
        (tab.bounding_box(role(:dialog)), tab.bounding_boxes(css("dialog :is(h2, label)"))[0])
      expect (button, width, 0.0 <= dialog.y <= first.y) == (button, width, true)
      tab.press("escape")
      expect tab.count(role(:dialog)) == 0
    }
  }
}
