// The Jitter, and all that goes by it.
import test_tabs { BrowserTab, TestFile, css, open_tab, role }
import ../earlier_work { before_jitter }
import ../page_helpers {
  download, entries, latest_notice, open_panel, open_with, paste, paste_study, paste_table,
  set_field,
}
import ../rules/helpers { walk }
import ../rules/point { Point }

with test_tabs

fn along_x(sightings: [(Int, F64)]) -> List<Point> {
  sightings.map(((frame, x)) => walk("a", frame, frame, x, 0.0)[0])
}

fn wobbly() -> List<Point> {
  along_x([(0, 0.0), (1, 1.2), (2, 1.2), (3, 2.7), (4, 2.7), (5, 4.201)])
}

// The top speed is 1, and Asha is picked.
fn open_slow(points: [Point]) -> BrowserTab {
  tab = open_with(points)
  set_field(tab, "Top speed (m/s)", "1")
  tab.click("Asha")
  tab
}

fn set_jitter(tab: BrowserTab, typed: Str) { set_field(tab, "Jitter (m)", typed) }

// The picked track's marks and its button count these frames, and the button goes to each in turn.
fn expect_leaps(tab: BrowserTab, frames: [Int]) {
  expect tab.count(css(".leap")) == frames.size
  if frames.is_empty() {
    expect tab.count(css(".tools")) == 1 and tab.count(css(".leaps")) == 0
    return
  }

  tab.type("Frame", "0")
  for frame in frames {
    tab.click("{frames.size.with_noun("step", "steps")} too fast")
    expect tab.value("Frame") == "{frame}"
  }
}

test "a larger Jitter leaves fewer steps too fast, and each change is one step to undo" {
  tab = open_slow(wobbly())
  expect tab.value("Jitter (m)") == "0"
  expect_leaps(tab, [1, 3, 5])
  set_jitter(tab, "0.2")
  expect_leaps(tab, [3, 5])
  set_jitter(tab, "0.5")
  expect_leaps(tab, [5])
  set_jitter(tab, "0.501")
  expect_leaps(tab, [])
  tab.click("Undo")
  expect tab.value("Jitter (m)") == "0.5"
  expect_leaps(tab, [5])
}

test "between video frames, a step of exactly the allowed length isn't too fast" {
  tab = open_tab("/")
  paste_table(tab, "0,a,0,0\n1,a,0.3,0.4\n2,a,0.6,0.801", rate: "25")
  set_field(tab, "Top speed (m/s)", "4")
  tab.click("Asha")
  set_jitter(tab, "0.34")
  expect_leaps(tab, [2])
  set_jitter(tab, "0.339")
  expect_leaps(tab, [1, 2])
}

test "a step over a gap gets the Jitter once" {
  tab = open_slow(along_x([(0, 0.0), (1, 0.0), (2, 0.0), (6, 4.5), (10, 9.001)]))
  set_jitter(tab, "0.5")
  expect_leaps(tab, [10])
}

fn join_by_hand(tab: BrowserTab) {
  tab.click("Join to")
  tab.click(css("[role=menuitem]", showing: "#b"))
}

test "the notice after a join by hand allows for the Jitter" {
  tab = open_slow(walk("a", 0, 3, 0.0, 0.0) + walk("b", 15, 16, 12.5, 0.0))
  set_jitter(tab, "0.499")
  join_by_hand(tab)
  expect latest_notice(tab) == "Joined #b to Asha. The new step is faster than the top speed."
  expect_leaps(tab, [15])
  tab.click("Undo")
  set_jitter(tab, "0.5")
  join_by_hand(tab)
  expect latest_notice(tab) == "Joined #b to Asha."
  expect_leaps(tab, [])
}

test "a Jitter outside 0 to 100 is refused, and the old one stays" {
  tab = open_slow(wobbly())
  set_jitter(tab, "100")
  expect_leaps(tab, [])
  for count, typed in ["-1", "100.001", "-0.0004", "100.0004"] {
    set_jitter(tab, typed)
    expect latest_notice(tab) == "The Jitter has to be from 0 to 100 m."
    expect tab.count(css(".toast")) == count + 1 and tab.value("Jitter (m)") == "100"
  }

  tab.click("Undo")
  expect tab.value("Jitter (m)") == "0"
  set_jitter(tab, "0.4996")
  expect tab.value("Jitter (m)") == "0.5"
}

// This comes back to Joins, where the Jitter is.
fn exports(tab: BrowserTab, kinds: [Str] = ["paths", "times", "visits"]) -> List<TestFile> {
  open_panel(tab, "Results")
  files = kinds.map(what => download(tab, what))
  open_panel(tab, "Joins")
  files
}

fn study_file(tab: BrowserTab) -> Text { exports(tab, kinds: ["study"])[0].text() }

test "the paths, the times and the visits are the same to the byte, whatever the Jitter" {
  tab = open_slow(wobbly())
  before = exports(tab)
  expect before[2].text().lines()[1..] == ["Asha,Water 1,1,2,1,0,no"]
  for typed in ["100", "-1", "100.001"] { set_jitter(tab, typed) }
  expect tab.value("Jitter (m)") == "100" and exports(tab) == before
}

// A study file has every point, track and ruling. This leaves off its checksum.
fn study_text(tab: BrowserTab) -> Text { study_file(tab).cut_last(',').0 }

test "in a study with rulings, a new Jitter changes nothing else" {
  set_time_limit(120s)
  tab = open_tab("/")
  for key in ["j", "y", "n", "escape"] { tab.press(key) }
  expect tab.is_visible("1 forbidden join") and tab.is_visible("216 fragments")
  (study, files, counts) = (study_text(tab), exports(tab), tab.texts(css(".count")))
  set_jitter(tab, "100")
  expect study_text(tab) == study.replace(`"jitter":0.000`, `"jitter":100.000`)
  expect exports(tab) == files and tab.texts(css(".count")) == counts
}

test "a join that only the Jitter would allow isn't proposed" {
  tab = open_slow(walk("a", 0, 4, 0.0, 0.0, dx: 1.0) + walk("b", 6, 9, 6.1, 0.0, dx: 1.0))
  set_jitter(tab, "0.5")
  expect entries(tab).is_empty()
  set_field(tab, "Top speed (m/s)", "1.05")
  expect entries(tab).size == 1
}

fn expect_opened_with(tab: BrowserTab, meters: Str, leaps: [Int]) {
  expect tab.value("Jitter (m)") == meters
  tab.click("Asha")
  expect_leaps(tab, leaps)
}

test "the Jitter outlasts a reload and a study file, but not a new table" {
  tab = open_slow(wobbly())
  set_jitter(tab, "0.5")
  tab.reload()
  expect_opened_with(tab, "0.5", [5])

  file = study_file(tab)
  tab.click("Paste positions")
  tab.click("Start the sample afresh")
  expect tab.value("Jitter (m)") == "0"
  paste_study(tab, file)
  expect_opened_with(tab, "0.5", [5])

  paste(tab, wobbly())
  expect tab.value("Jitter (m)") == "0"
}

test "an earlier study file opens with a Jitter of 0, whatever the open study had" {
  tab = open_tab("/")
  set_jitter(tab, "0.5")
  before_jitter.open_as_file(tab)
  expect_opened_with(tab, "0", [1, 3, 5])
}

test "earlier work in the browser opens with a Jitter of 0" {
  tab = open_tab("/")
  before_jitter.open_as_saved(tab)
  expect_opened_with(tab, "0", [1, 3, 5])
}

test "a Jitter that's set in one tab shows in another" {
  first = open_slow(wobbly())
  second = open_tab("/")
  set_jitter(first, "0.5")
  expect_opened_with(second, "0.5", [5])
}
