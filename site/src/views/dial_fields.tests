// The five numbers that she sets for a study.
import test_tabs { BrowserTab, css }
import ../page_helpers { latest_notice, open_in_and_out, open_panel, rows_of, set_field }

with test_tabs

const labels: List<Text> = [
  "Top speed (m/s)", "Jitter (m)", "Longest gap (s)", "Longest break (s)", "Shortest visit (s)",
]

fn find_field(tab: BrowserTab, label: Str) {
  is_for_visits = label is "Longest break (s)" | "Shortest visit (s)"
  open_panel(tab, if is_for_visits { "Results" } else { "Joins" })
}

fn turn(tab: BrowserTab, label: Str, typed: Str) {
  find_field(tab, label)
  set_field(tab, label, typed)
}

fn all_five(tab: BrowserTab) -> List<Text> {
  labels.map(label => {
    find_field(tab, label)
    tab.value(label)
  })
}

test "setting one of the five numbers leaves the other four alone" {
  set_time_limit(120s)
  tab = open_in_and_out(18)
  var expected: List<Text> = ["2", "0.5", "7", "3", "5"]
  for i, label in labels { turn(tab, label, expected[i]) }
  expect rows_of(tab, "times") == ["Asha,5,0,17,0,1,1"]
  for i, typed in ["2.5", "0.25", "8", "4", "4"] {
    turn(tab, labels[i], typed)
    expected[i] = typed
    expect all_five(tab) == expected and rows_of(tab, "times") == ["Asha,5,0,17,0,1,1"]
  }
}

// Types a number, and returns what the field then has, with the notice if there's one.
fn outcome(tab: BrowserTab, label: Str, typed: Str) -> (Text, Text) {
  notices = tab.count(css(".toast"))
  turn(tab, label, typed)
  (tab.value(label), if tab.count(css(".toast")) == notices { "" } else { latest_notice(tab) })
}

test "all but the Jitter are rounded before their range is tested" {
  set_time_limit(120s)
  tab = open_in_and_out(18)
  gap_refusal = "The longest gap has to be from 0.001 to 86,400."
  for (label, typed, kept, notice) in [
    ("Top speed (m/s)", "0.0006", "0.001", ""),
    ("Top speed (m/s)", "1000.0004", "1000", ""),
    ("Top speed (m/s)", "0.0004", "1000", "The top speed has to be from 0.001 to 1,000."),
    ("Longest gap (s)", "86400.0004", "86400", ""),
    ("Longest gap (s)", "0", "86400", gap_refusal),
    ("Longest gap (s)", "86400.001", "86400", gap_refusal),
    ("Longest break (s)", "3", "3", ""),
    ("Longest break (s)", "-0.0004", "0", ""),
    ("Shortest visit (s)", "3", "3", ""),
    ("Shortest visit (s)", "-0.0004", "0", ""),
    ("Jitter (m)", "-0.0004", "0", "The Jitter has to be from 0 to 100 m."),
  ] {
    expect outcome(tab, label, typed) == (Text(kept), Text(notice))
  }
}
