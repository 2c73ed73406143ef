// Steps and questions that the page tests share.
import test_tabs { BrowserTab, TestFile, css, open_tab, role }
import ./rules/helpers { walk }
import ./rules/point { Point }

pub fn table_of(points: [Point]) -> Text {
  rows = points.map(it => "{it.frame},{it.fragment},{it.place().x},{it.place().y}")
  "frame,id,x,y\n{rows.join("\n")}"
}

// Opens a table in place of the recording, at so many frames a second.
pub fn paste_table(tab: BrowserTab, table: Str, rate: Str = "1") {
  tab.click("Paste positions")
  tab.paste("Positions", table)
  tab.type("Frames a second", rate)
  tab.click("Open")
}

pub fn paste(tab: BrowserTab, points: [Point], rate: Str = "1") {
  paste_table(tab, table_of(points), rate: rate)
}

pub fn paste_study(tab: BrowserTab, file: Str) {
  tab.click("Paste positions")
  tab.paste("Positions", file)
  tab.click("Open")
}

// The paste dialog has to be open.
pub fn drop_in(tab: BrowserTab, name: Str, body: [u8]) {
  tab.add_file(name, "application/json", body)
  tab.drop_files(css(".source"), [name])
}

pub fn open_with(points: [Point]) -> BrowserTab {
  tab = open_tab("/")
  paste(tab, points)
  tab
}

// A panel's tab may have a count after its name.
pub fn open_panel(tab: BrowserTab, name: Str) { tab.click(css("[role=tab]", showing: name)) }

pub fn set_field(tab: BrowserTab, label: Str, text: Str) {
  tab.type(label, text)
  tab.press("enter")
}

pub fn lane_names(tab: BrowserTab) -> List<Text> { tab.texts(css(".name")) }

// The bars that match a selector, each as the frames that it covers, as in "0-4". The recording
// has to run from frame 0 to frame 19.
pub fn bars(tab: BrowserTab, selector: Str) -> List<Text> {
  film = tab.bounding_box(css(".film"))
  tab.bounding_boxes(css(selector)).map(bar => {
    (left, width) = (20.0 * (bar.x - film.x) / film.width, 20.0 * bar.width / film.width)
    "{left.round()}-{(left + width).round() - 1.0}"
  })
}

// The places that a line on the map goes through, in the picture's units.
pub fn line(tab: BrowserTab, selector: Str) -> List<Text> {
  (tab.attribute(css(selector), "points") else "").words().list().map(spot => Text(spot))
}

pub fn latest_notice(tab: BrowserTab) -> Text {
  (tab.texts(css(".toast")).first() else "").replace(" ×", "")
}

// The rows of the open panel's list, each as one line.
pub fn entries(tab: BrowserTab) -> List<Text> {
  tab.texts(css(".entry .when, .entry .tag, .entry .badge"))
    .chunks(4)
    .list()
    .map(row => row.join(" "))
}

// Asha is seen at these places, a second apart. The longest gap starts at 10 s.
pub fn open_asha(places: [(F64, F64)]) -> BrowserTab {
  open_with(List.filled_by(places.size, i => walk("a", i, i, places[i].0, places[i].1)[0]))
}

pub fn set_ring(tab: BrowserTab, x: Str, y: Str, radius: Str) {
  open_panel(tab, "Waters")
  for (label, meters) in [("Center x (m)", x), ("Center y (m)", y), ("Radius (m)", radius)] {
    set_field(tab, label, meters)
  }
}

// Its button has to be showing, in Results or in the paste dialog.
pub fn download(tab: BrowserTab, what: Str) -> TestFile {
  tab.click("Download the {what}")
  copy (tab.downloads().last() else panic("nothing was downloaded"))
}

// The lines of the times or the visits file, below its headings. This opens Results.
pub fn rows_of(tab: BrowserTab, file: Str) -> List<Text> {
  open_panel(tab, "Results")
  download(tab, file).text().lines()[1..].map(row => Text(row))
}

// Presses a button that opens the editor, and saves these corners, which have spaces between them.
pub fn set_outline(tab: BrowserTab, button: Str, corners: Str) {
  open_panel(tab, "Waters")
  tab.click(button)
  tab.type(css("textarea"), corners.replace(" ", "\n"))
  tab.click("Save the outline")
}

// Asha is seen at each x, and Pond, a ring of 5 m, overlaps Trough.
pub fn open_pond_and_trough(xs: [Int]) -> BrowserTab {
  tab = open_asha(xs.map(x => (F64(x), 0.0)))
  set_ring(tab, "0", "0", "5")
  set_field(tab, "Name of the water", "Pond")
  set_outline(tab, "Add an outline", "3,-1 9,-1 9,1 3,1")
  set_field(tab, "Name of the water", "Trough")
  tab
}

// Asha walks along the top for the whole time. Bahati walks 2 m below her, and after frame 11 the
// tracker calls her c.
pub fn open_pair() -> BrowserTab {
  open_with(
    walk("a", 0, 19, 0.0, 0.0, dx: 1.0)
      + walk("b", 0, 11, 0.0, 2.0, dx: 1.0)
      + walk("c", 14, 19, 14.0, 2.0, dx: 1.0)
  )
}

// An outline in the shape of an L.
pub const pan = "0,0 10,0 10,4 4,4 4,10 0,10"

// Asha visits Pan twice, and is seen on its edges and a millimeter outside them.
pub fn open_pan() -> BrowserTab {
  tab = open_asha([
    (-1.0, 4.0), (0.0, 4.0), (2.0, 4.0), (4.0, 4.0), (4.001, 4.001), (7.0, 7.0), (7.0, 4.0),
    (10.0, 0.0), (10.001, 0.0),
  ])
  set_outline(tab, "Make it an outline", pan)
  set_field(tab, "Name of the water", "Pan")
  tab
}

// Asha steps in and out of a ring of 5 m. She's in it in frames 1 to 4, 7 to 9, 15 and 16.
pub fn open_in_and_out(frames: Size) -> BrowserTab {
  tab = open_asha(
    List.filled_by(frames, i => (if i is 1..=4 | 7..=9 | 15..=16 { 4.0 } else { 6.0 }, 0.0))
  )
  set_ring(tab, "0", "0", "5")
  open_panel(tab, "Results")
  tab
}

// The rows of the table in Results, each as one line.
pub fn results_shown(tab: BrowserTab) -> List<Text> {
  tab.texts(css("tbody td")).chunks(6).list().map(row => row.join(" "))
}
