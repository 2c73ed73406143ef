// The Jitter, and all that goes by it.
import test_tabs { BrowserTab, css, open_tab }
import ../page_helpers { latest_notice, open_with, set_field }
import ../rules/helpers { walk }
import ../rules/recording { Point }

with test_tabs

fn along_x(sightings: [(Int, F64)]) -> List<Point> {
  sightings.map(((frame, x)) => walk("a", frame, frame, x, 0.0)[0])
}

fn wobbly() -> List<Point> {
  along_x([(0, 0.0), (1, 1.2), (2, 1.2), (3, 2.7), (4, 2.7), (5, 4.201)])
}

// The top speed is 1, and Asha is picked.
fn open_slow(points: [Point]) -> BrowserTab {
  tab = open_with(points)
  set_field(tab, "Top speed (m/s)", "1")
  tab.click("Asha")
  tab
}

fn set_meters(tab: BrowserTab, typed: Str) { set_field(tab, "Jitter (m)", typed) }

// The picked track's marks and its button count these frames, and the button goes to each in turn.
fn expect_leaps(tab: BrowserTab, frames: [Int]) {
  expect tab.count(css(".leap")) == frames.size
  if frames.is_empty() {
    expect tab.count(css(".tools")) == 1 and tab.count(css(".leaps")) == 0
    return
  }

  tab.type("Frame", "0")
  for frame in frames {
    tab.click("{frames.size.with_noun("step", "steps")} too fast")
    expect tab.value("Frame") == "{frame}"
  }
}

test "a larger Jitter leaves fewer steps too fast, and each change is one step to undo" {
  tab = open_slow(wobbly())
  expect tab.value("Jitter (m)") == "0"
  expect_leaps(tab, [1, 3, 5])
  set_meters(tab, "0.2")
  expect_leaps(tab, [3, 5])
  set_meters(tab, "0.5")
  expect_leaps(tab, [5])
  set_meters(tab, "0.501")
  expect_leaps(tab, [])
  tab.click("Undo")
  expect tab.value("Jitter (m)") == "0.5"
  expect_leaps(tab, [5])
}

test "between video frames, a step of exactly the allowed length isn't too fast" {
  tab = open_tab("/")
  tab.click("Paste positions")
  tab.paste("Positions", "0,a,0,0\n1,a,0.3,0.4\n2,a,0.6,0.801")
  tab.type("Frames a second", "25")
  tab.click("Open")
  set_field(tab, "Top speed (m/s)", "4")
  tab.click("Asha")
  set_meters(tab, "0.34")
  expect_leaps(tab, [2])
  set_meters(tab, "0.339")
  expect_leaps(tab, [1, 2])
}

test "a step over a gap gets the Jitter once" {
  tab = open_slow(along_x([(0, 0.0), (1, 0.0), (2, 0.0), (6, 4.5), (10, 9.001)]))
  set_meters(tab, "0.5")
  expect_leaps(tab, [10])
}

fn join_by_hand(tab: BrowserTab) {
  tab.click("Join to")
  tab.click(css("[role=menuitem]", showing: "#b"))
}

test "the notice after a join by hand allows for the Jitter" {
  tab = open_slow(walk("a", 0, 3, 0.0, 0.0) + walk("b", 15, 16, 12.5, 0.0))
  set_meters(tab, "0.499")
  join_by_hand(tab)
  expect latest_notice(tab) == "Joined #b to Asha. The new step is faster than the top speed."
  expect_leaps(tab, [15])
  tab.click("Undo")
  set_meters(tab, "0.5")
  join_by_hand(tab)
  expect latest_notice(tab) == "Joined #b to Asha."
  expect_leaps(tab, [])
}

test "a Jitter outside 0 to 100 is refused, and the old one stays" {
  tab = open_slow(wobbly())
  set_meters(tab, "100")
  expect_leaps(tab, [])
  for count, typed in ["-1", "100.001", "-0.0004", "100.0004"] {
    set_meters(tab, typed)
    expect latest_notice(tab) == "The Jitter has to be from 0 to 100 m."
    expect tab.count(css(".toast")) == count + 1 and tab.value("Jitter (m)") == "100"
  }

  tab.click("Undo")
  expect tab.value("Jitter (m)") == "0"
  set_meters(tab, "0.4996")
  expect tab.value("Jitter (m)") == "0.5"
}
