// Steps and questions that the page tests share.
import test_tabs { BrowserTab, css, open_tab }
import ./rules/recording { Point }

pub fn table_of(points: [Point]) -> Text {
  rows = points.map(it => "{it.frame},{it.fragment},{it.place().x},{it.place().y}")
  "frame,id,x,y\n{rows.join("\n")}"
}

// Opens the page, and pastes these points at one frame a second.
pub fn open_with(points: [Point]) -> BrowserTab {
  tab = open_tab("/")
  tab.click("Paste positions")
  tab.paste("Positions", table_of(points))
  tab.type("Frames a second", "1")
  tab.click("Open")
  tab
}

pub fn lane_names(tab: BrowserTab) -> List<Text> { tab.texts(css(".name")) }
