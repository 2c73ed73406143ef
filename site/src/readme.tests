// README.md's first study. Its table and its times are read from there, so they stay true.
import test_tabs { open_tab }
import ./page_helpers {
  download, lane_names, latest_notice, open_panel, paste_table, results_shown, set_ring,
}

with test_tabs

const readme: [u8] = embed "../../README.md"

fn csv_blocks() -> List<Text> {
  parts = readme.utf8_lossy().split_text("```").list().map(part => Text(part))
  parts.filter_map(part => part.strip_prefix("csv\n").map(block => Text(block)))
}

test "README.md's first study runs as shown" {
  [table, times, ..] = csv_blocks() else panic("it shows a table and its times")
  tab = open_tab("/")
  paste_table(tab, table, rate: "1")
  expect lane_names(tab) == ["Asha", "Bahati"] and tab.is_visible("1 fragment")
  tab.click("Accept 1 clear join")
  expect latest_notice(tab) == "Made 1 join." and tab.is_visible("0 fragments")
  set_ring(tab, "4", "1", "2.5")
  open_panel(tab, "Results")
  expect download(tab, "times").text() == times
  expect results_shown(tab)
    == ["Asha 0:04.0 0:01.0 0:00.0 0:00.0 1", "Bahati 0:02.0 0:00.0 0:00.0 0:00.0 1"]
  expect download(tab, "visits").text().lines()[1..]
    == ["Asha,Water 1,2,6,4,1,no", "Bahati,Water 1,3,5,2,0,no"]
}
