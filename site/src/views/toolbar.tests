import test_tabs { BrowserTab, css, role }
import ../page_helpers { bars, lane_names, latest_notice, line, open_pair, open_with, set_field }
import ../rules/helpers { walk }

with test_tabs

fn pick(tab: BrowserTab, menu: Str, choice: Str) {
  tab.click(menu)
  tab.click(css("[role=menuitem]", showing: choice))
}

test "the lanes and the pile show each fragment at its frames" {
  tab = open_pair()
  expect bars(tab, ".coat-1 .piece") == ["0-19"] and bars(tab, ".coat-2 .piece") == ["0-11"]
  expect bars(tab, ".pile .piece") == ["14-19"]
}

test "a cut sends the rest of a lane to the pile, and can be undone" {
  tab = open_pair()
  tab.click("Asha")
  tab.type("Frame", "0")
  expect tab.is_disabled("Cut here")
  tab.type("Frame", "7")
  tab.click("Cut here")
  expect latest_notice(tab) == "Cut Asha at 0:07.0. The rest is in the pile."
  expect bars(tab, ".coat-1 .piece") == ["0-6"] and bars(tab, ".pile .piece") == ["7-19", "14-19"]
  expect tab.is_disabled("Cut here")
  tab.click("Undo")
  expect bars(tab, ".coat-1 .piece") == ["0-19"] and tab.is_visible("1 fragment")
}

test "a swap trades tails in the lanes and on the map" {
  tab = open_pair()
  (asha, bahati) = (line(tab, ".whole.coat-1"), line(tab, ".whole.coat-2"))
  expect asha[0] == "32,161.26" and bahati[0] == "32,238.74"
  tab.click("Asha")
  tab.type("Frame", "5")
  tab.click("Swap tails with")
  expect tab.texts(css("[role=menuitem] > *")) == ["Bahati", "2 m away"]
  tab.click(role(:menuitem))
  expect latest_notice(tab) == "Swapped the tails of Asha and Bahati at 0:05.0."
  expect bars(tab, ".coat-1 .piece") == ["0-4", "5-11"]
    and bars(tab, ".coat-2 .piece") == ["0-4", "5-19"]
  expect line(tab, ".whole.coat-1") == asha[..5] + bahati[5..]
}

test "a fragment is offered only the tracks that it shares no frame with" {
  tab = open_pair()
  tab.click(css(".grip"))
  tab.click("Join to")
  expect tab.texts(css("[role=menuitem] > *")) == ["Bahati", "3 s gap, at 1 m/s"]
  tab.click(role(:menuitem))
  expect latest_notice(tab) == "Joined #c to Bahati."
  expect bars(tab, ".coat-2 .piece") == ["0-11", "14-19"] and tab.is_visible("0 fragments")
  tab.type("Frame", "12")
  expect tab.attribute(css(".marker.unseen"), "aria-label") == "Bahati"
  expect tab.texts(css(".map text.coat-2")) == ["Bahati"]
}

test "an animal that's joined to another takes that one's lane" {
  tab = open_pair()
  tab.click(css(".grip"))
  tab.click("Make it an animal")
  pick(tab, "Join to", "Bahati")
  expect latest_notice(tab) == "Joined Chiku to Bahati." and lane_names(tab) == ["Asha", "Bahati"]
}

test "joining a cut again says that it withdrew her ruling" {
  tab = open_pair()
  tab.click("Asha")
  tab.type("Frame", "7")
  tab.click("Cut here")
  pick(tab, "Join to", "#a")
  expect latest_notice(tab) == "Joined #a to Asha. That withdrew 1 earlier ruling."
}

test "a join that's too fast is made, but marked" {
  tab = open_with(walk("a", 0, 11, 0.0, 0.0, dx: 1.0) + walk("b", 12, 19, 50.0, 0.0, dx: 1.0))
  tab.click("Asha")
  pick(tab, "Join to", "#b")
  expect latest_notice(tab) == "Joined #b to Asha. The new step is faster than the top speed."
  tab.click("1 step too fast")
  expect tab.value("Frame") == "12" and tab.count(css(".leap")) == 1
}

test "a fragment becomes an animal, is renamed, and goes back to the pile" {
  tab = open_pair()
  tab.click(css(".grip"))
  tab.click("Make it an animal")
  tab.click("Rename")
  set_field(tab, "Name", "Asha")
  expect tab.is_visible("Another animal has that name.")
  tab.type("Name", "Torn ear")
  tab.click("Save")
  expect lane_names(tab) == ["Asha", "Bahati", "Torn ear"]
  tab.click("Send to pile")
  expect lane_names(tab) == ["Asha", "Bahati"] and tab.is_visible("1 fragment")
}

test "a tap on the map picks an animal, and a tap on bare ground lets it go" {
  tab = open_pair()
  tab.click(css(".marker.coat-2 .body"))
  expect tab.texts(css(".tools > .tag")) == ["Bahati"]
  tab.point_at(role(:img, "The herd from above"), 20.0, 100.0)
  tab.pointer_down()
  tab.pointer_up()
  expect tab.count(css(".tools")) == 0
}

test "a step that's too fast is pointed out, though it takes the place of another" {
  tab = open_with(
    walk("a", 0, 11, 0.0, 0.0, dx: 1.0)
      + walk("b", 13, 14, 90.0, 0.0, dx: 1.0)
      + walk("a", 16, 19, 93.0, 0.0, dx: 1.0)
  )
  set_field(tab, "Top speed (m/s)", "3")
  tab.click("Asha")
  expect tab.is_visible("1 step too fast")
  pick(tab, "Join to", "#b")
  expect latest_notice(tab) == "Joined #b to Asha. The new step is faster than the top speed."
  tab.type("Frame", "17")
  tab.click("Cut here")
  expect latest_notice(tab) == "Cut Asha at 0:17.0. The rest is in the pile."
}

test "a swap or a cut through a confirmed join says that it withdrew her ruling" {
  tab = open_pair()
  tab.click("Accept 1 clear join")
  tab.click("Bahati")
  tab.type("Frame", "13")
  pick(tab, "Swap tails with", "Asha")
  expect latest_notice(tab)
    == "Swapped the tails of Bahati and Asha at 0:13.0. That withdrew 1 earlier ruling."
  tab.click("Cut here")
  expect latest_notice(tab)
    == "Cut Bahati at 0:13.0. The rest is in the pile. That withdrew 1 earlier ruling."
}

test "what's too fast goes by the top speed that she has set" {
  tab = open_with(walk("a", 0, 11, 0.0, 0.0, dx: 1.0) + walk("b", 12, 19, 13.0, 0.0, dx: 1.0))
  set_field(tab, "Top speed (m/s)", "1.999")
  tab.click("Asha")
  pick(tab, "Join to", "#b")
  expect latest_notice(tab) == "Joined #b to Asha. The new step is faster than the top speed."
  expect tab.count(css(".leap")) == 1
  set_field(tab, "Top speed (m/s)", "2")
  expect tab.count(css(".leap")) == 0
}

test "only 200 red marks are drawn, but the button counts and reaches every step that's too fast" {
  tab = open_with(walk("a", 0, 250, 0.0, 0.0, dx: 2.0))
  set_field(tab, "Top speed (m/s)", "1")
  tab.click("Asha")
  expect tab.count(css(".leap")) == 200
  tab.type("Frame", "230")
  tab.click("250 steps too fast")
  expect tab.value("Frame") == "231"
}
