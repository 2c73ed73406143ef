import test_tabs { css, role }
import ../page_helpers {
  open_pan, open_panel, open_pond_and_trough, open_with, results_shown, rows_of, set_field,
  set_ring,
}
import ../rules/helpers { walk }

with test_tabs

test "choosing a visit takes the replay to its arrival, with its animal picked" {
  tab = open_pan()
  open_panel(tab, "Results")
  tab.click("List the 2 visits of Asha")
  expect results_shown(tab)
    == ["Pan 0:01.0 0:03.0 0:02.0 0:00.0 No", "Pan 0:06.0 0:07.0 0:01.0 0:00.0 No"]
  tab.click("Go to the visit to Pan at 0:06.0")
  expect tab.value("Frame") == "6" and tab.texts(css(".tools > .tag")) == ["Asha"]
  tab.click("All animals")
  expect results_shown(tab) == ["Asha 0:03.0 0:00.0 0:00.0 0:00.0 2"]
}

test "Results shows the water that she chooses, and the files still cover them all" {
  tab = open_pond_and_trough(List.filled_by(11, x => x))
  files = (rows_of(tab, "times"), rows_of(tab, "visits"))
  tab.type("Results for", "Trough")
  expect results_shown(tab) == ["Asha 0:03.0 0:00.0 0:00.0 0:00.0 1"]
  expect (rows_of(tab, "times"), rows_of(tab, "visits")) == files
  set_field(tab, "Shortest visit (s)", "4")
  expect results_shown(tab) == ["Asha 0:00.0 0:00.0 0:00.0 0:03.0 0"]
  tab.click("Undo")

  tab.click("List the 1 visit of Asha")
  expect results_shown(tab) == ["Trough 0:06.0 0:09.0 0:03.0 0:00.0 No"]
  tab.type("Results for", "Pond")
  expect results_shown(tab) == ["Pond 0:00.0 0:05.0 0:05.0 0:00.0 Yes"]

  // The list goes with its animal, and the choice with its water.
  for button in [css(".name"), "Send to pile"] { tab.click(button) }
  expect tab.texts(css(".left")) == ["Another 0:05.0 at the water is still in the pile."]
  expect not tab.is_visible("All animals")
  for button in [role(:tab, "Waters"), "Remove it", role(:tab, "Results")] { tab.click(button) }
  expect tab.value("Results for") == ""
  expect tab.texts(css(".left")) == ["Another 0:06.0 at the water is still in the pile."]
}

test "the list is of the animal that she asked about, and closes with its recording" {
  tab = open_with(
    walk("a", 0, 19, 9.0, 0.0) + walk("b", 0, 9, 0.0, 0.0) + walk("b", 13, 19, 0.0, 0.0)
  )
  set_ring(tab, "0", "0", "5")
  open_panel(tab, "Results")
  tab.click("List the 0 visits of Asha")
  expect tab.is_visible("It made no visits.")
  for button in ["All animals", "List the 1 visit of Bahati"] { tab.click(button) }
  expect results_shown(tab) == ["Water 1 0:00.0 0:19.0 0:19.0 0:03.0 Yes"]
  for button in ["Paste positions", "Start the sample afresh"] { tab.click(button) }
  expect results_shown(tab).size == 8 and not tab.is_visible("All animals")
}
