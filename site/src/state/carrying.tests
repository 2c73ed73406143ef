import test_tabs { BrowserTab, css }
import ../page_helpers { bars, latest_notice, open_pair }

with test_tabs

// The fragment c fits after Bahati, but is seen together with Asha.
fn carry_to(lane: Str) -> BrowserTab {
  tab = open_pair()
  tab.hover(css(".grip"))
  tab.pointer_down()
  tab.hover(css(lane))
  expect bars(tab, "{lane} .ghost-bar") == ["14-19"] and tab.count(css(".blocked.coat-1")) == 1
  tab
}

test "a fragment that's dropped on a lane joins it" {
  tab = carry_to(".lane.coat-2")
  tab.pointer_up()
  expect bars(tab, ".coat-2 .piece") == ["0-11", "14-19"] and tab.count(css(".ghost-bar")) == 0
}

test "a drop that would put an animal in two places is refused" {
  tab = carry_to(".lane.coat-1")
  tab.pointer_up()
  expect latest_notice(tab)
    == "Asha and #c are seen in the same frame, so they can't be one animal."
  expect bars(tab, ".pile .piece") == ["14-19"]
}

test "Escape, or letting go back in the pile, joins nothing" {
  tab = carry_to(".lane.coat-2")
  tab.press("escape")
  tab.pointer_up()
  tab.hover(css(".grip"))
  tab.pointer_down()
  tab.hover(css(".lane.coat-2"))
  tab.hover(css(".pile"))
  tab.pointer_up()
  expect bars(tab, ".pile .piece") == ["14-19"]
}
