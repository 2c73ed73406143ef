// Steps and questions that the page tests share.
import test_tabs { BrowserTab, css, open_tab }
import ./rules/recording { Point }

pub fn table_of(points: [Point]) -> Text {
  rows = points.map(it => "{it.frame},{it.fragment},{it.place().x},{it.place().y}")
  "frame,id,x,y\n{rows.join("\n")}"
}

// Pastes these points at one frame a second.
pub fn paste(tab: BrowserTab, points: [Point]) {
  tab.click("Paste positions")
  tab.paste("Positions", table_of(points))
  tab.type("Frames a second", "1")
  tab.click("Open")
}

pub fn open_with(points: [Point]) -> BrowserTab {
  tab = open_tab("/")
  paste(tab, points)
  tab
}

pub fn set_field(tab: BrowserTab, label: Str, text: Str) {
  tab.type(label, text)
  tab.press("enter")
}

pub fn lane_names(tab: BrowserTab) -> List<Text> { tab.texts(css(".name")) }

// The bars that match a selector, each as the frames that it covers, as in "0-4". The recording
// has to run from frame 0 to frame 19.
pub fn bars(tab: BrowserTab, selector: Str) -> List<Text> {
  film = tab.bounding_box(css(".film"))
  tab.bounding_boxes(css(selector)).map(bar => {
    (left, width) = (20.0 * (bar.x - film.x) / film.width, 20.0 * bar.width / film.width)
    "{left.round()}-{(left + width).round() - 1.0}"
  })
}

// The places that a line on the map goes through, in the picture's units.
pub fn line(tab: BrowserTab, selector: Str) -> List<Text> {
  (tab.attribute(css(selector), "points") else "").words().list().map(spot => Text(spot))
}

pub fn latest_notice(tab: BrowserTab) -> Text {
  (tab.texts(css(".toast")).first() else "").replace(" ×", "")
}

// The rows of the open panel's list, each as one line.
pub fn entries(tab: BrowserTab) -> List<Text> {
  tab.texts(css(".entry .when, .entry .tag, .entry .badge"))
    .chunks(4)
    .list()
    .map(row => row.join(" "))
}
