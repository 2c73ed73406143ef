import random
import test_tabs { BrowserTab, css, open_tab, role, wait }
import ../page_helpers {
  open_asha, open_pan, open_panel, open_pond_and_trough, open_with, paste, rows_of, set_field,
  set_ring,
}
import ../rules/helpers { walk }

with test_tabs

fn rows(tab: BrowserTab) -> List<Text> {
  tab.texts(css("tbody td")).chunks(6).list().map(row => row.join(" "))
}

test "choosing a visit takes the replay to its arrival, with its animal picked" {
  tab = open_pan()
  open_panel(tab, "Results")
  tab.click("List the 2 visits of Asha")
  expect rows(tab) == ["Pan 0:01.0 0:03.0 0:02.0 0:00.0 No", "Pan 0:06.0 0:07.0 0:01.0 0:00.0 No"]
  tab.click("Go to the visit to Pan at 0:06.0")
  expect tab.value("Frame") == "6" and tab.texts(css(".tools > .tag")) == ["Asha"]
  tab.click("All animals")
  expect rows(tab) == ["Asha 0:03.0 0:00.0 0:00.0 0:00.0 2"]
}

test "Results shows the water that she chooses, and the files still cover them all" {
  tab = open_pond_and_trough(List.filled_by(11, x => x))
  files = (rows_of(tab, "times"), rows_of(tab, "visits"))
  tab.type("Results for", "Trough")
  expect rows(tab) == ["Asha 0:03.0 0:00.0 0:00.0 0:00.0 1"]
  expect (rows_of(tab, "times"), rows_of(tab, "visits")) == files
  set_field(tab, "Shortest visit (s)", "4")
  expect rows(tab) == ["Asha 0:00.0 0:00.0 0:00.0 0:03.0 0"]
  tab.click("Undo")

  tab.click("List the 1 visit of Asha")
  expect rows(tab) == ["Trough 0:06.0 0:09.0 0:03.0 0:00.0 No"]
  tab.type("Results for", "Pond")
  expect rows(tab) == ["Pond 0:00.0 0:05.0 0:05.0 0:00.0 Yes"]

  // The list goes with its animal, and the choice with its water.
  for button in [css(".name"), "Send to pile"] { tab.click(button) }
  expect tab.texts(css(".left")) == ["Another 0:05.0 at the water is still in the pile."]
  expect not tab.is_visible("All animals")
  for button in [role(:tab, "Waters"), "Remove it", role(:tab, "Results")] { tab.click(button) }
  expect tab.value("Results for") == ""
  expect tab.texts(css(".left")) == ["Another 0:06.0 at the water is still in the pile."]
}

test "the list is of the animal that she asked about, and closes with its recording" {
  tab = open_with(
    walk("a", 0, 19, 9.0, 0.0) + walk("b", 0, 9, 0.0, 0.0) + walk("b", 13, 19, 0.0, 0.0)
  )
  set_ring(tab, "0", "0", "5")
  open_panel(tab, "Results")
  tab.click("List the 0 visits of Asha")
  expect tab.is_visible("It made no visits.")
  for button in ["All animals", "List the 1 visit of Bahati"] { tab.click(button) }
  expect rows(tab) == ["Water 1 0:00.0 0:19.0 0:19.0 0:03.0 Yes"]
  for button in ["Paste positions", "Start the sample afresh"] { tab.click(button) }
  expect rows(tab).size == 8 and not tab.is_visible("All animals")
}

test "Results stays on a water that she renames" {
  tab = open_asha(List.filled_by(11, x => (F64(x), 0.0)))
  set_ring(tab, "0", "0", "5")
  tab.click("Add a ring")
  set_ring(tab, "8", "0", "2")
  open_panel(tab, "Results")
  tab.type("Results for", "Water 2")
  expect rows(tab) == ["Asha 0:04.0 0:00.0 0:00.0 0:00.0 1"]
  open_panel(tab, "Waters")
  set_field(tab, "Name of the water", "Pan")
  open_panel(tab, "Results")
  expect tab.value("Results for") == "Pan" and rows(tab) == ["Asha 0:04.0 0:00.0 0:00.0 0:00.0 1"]
}

// Asha has 5 s at the water that starts as Pond, and 3 s at the one that starts as Trough.
test "whatever is renamed, undone or redone, the water that she chose or picked stays so" {
  set_time_limit(120s)
  tab = open_pond_and_trough(List.filled_by(11, x => x))
  open_panel(tab, "Results")
  tab.type("Results for", "Trough")
  var rng = random.new(1), picked = 1, step = 0
  var history: List<List<Text>> = [["Pond", "Trough"]]
  for _ in 0..30 {
    open_panel(tab, "Waters")
    match rng.below(4) {
      0 if step > 0 => {
        tab.click("Undo")
        step -= 1
      }
      1 | 2 if step + 1 < history.size => {
        tab.click("Redo")
        step += 1
      }
      // There are only three names, so one water often takes what the other was called.
      else => {
        picked = rng.below(2)
        var names = copy history[step]
        tab.click(css(".water", showing: names[picked]))
        names[picked] = ["Pond", "Trough", "Pan"].filter(name => not names.has(name))[0]
        set_field(tab, "Name of the water", names[picked])
        history.truncate(step + 1)
        history.push(names)
        step += 1
      }
    }

    expect tab.value("Name of the water") == history[step][picked]
    open_panel(tab, "Results")
    expect tab.value("Results for") == history[step][1]
    expect rows(tab) == ["Asha 0:03.0 0:00.0 0:00.0 0:00.0 1"]
  }
}

test "an unsaved outline still replaces its own water, once that water's renaming is undone" {
  tab = open_pond_and_trough([0, 4])
  tab.click("Edit the corners")
  for button in [role(:tab, "Results"), "Undo", role(:tab, "Waters")] { tab.click(button) }
  tab.click("Save the outline")
  expect tab.texts(css(".water strong")) == ["Pond", "Water 1"]
}

test "Results shows all waters while its own is removed, and that one again after Undo" {
  tab = open_tab("/")
  for button in [role(:tab, "Waters"), "Add a ring", role(:tab, "Results")] { tab.click(button) }
  for_all = rows(tab)
  tab.type("Results for", "Water 2")
  for_second = rows(tab)
  expect for_second != for_all
  for button in [role(:tab, "Waters"), "Remove it", role(:tab, "Results")] { tab.click(button) }
  expect tab.value("Results for") == "" and rows(tab) == for_all
  tab.click("Undo")
  expect tab.value("Results for") == "Water 2" and rows(tab) == for_second
  tab.type("Results for", "All waters")
  expect tab.value("Results for") == "" and rows(tab) == for_all
}

test "a water that's renamed in another tab stays picked, chosen and outlined in this one" {
  tab = open_pond_and_trough([0, 4])
  open_panel(tab, "Results")
  tab.type("Results for", "Trough")
  for button in [role(:tab, "Waters"), "Edit the corners"] { tab.click(button) }
  other = open_tab("/")
  for button in [role(:tab, "Waters"), css(".water", showing: "Trough")] { other.click(button) }
  set_field(other, "Name of the water", "Pan")
  wait(1s)
  expect tab.is_visible("The outline of Pan")
  tab.click("Cancel")
  expect tab.value("Name of the water") == "Pan"
  open_panel(tab, "Results")
  expect tab.value("Results for") == "Pan"
}

test "a water isn't picked or chosen in another recording, though one there has its name" {
  tab = open_tab("/")
  for button in [role(:tab, "Waters"), "Add a ring"] { tab.click(button) }
  paste(tab, walk("a", 0, 9, 0.0, 0.0, dx: 1.0))
  for button in ["Add a ring", role(:tab, "Results")] { tab.click(button) }
  tab.type("Results for", "Water 2")
  for _ in 0..2 { tab.click("Undo") }
  expect tab.value("Results for") == ""
  open_panel(tab, "Waters")
  expect tab.count(css(".water")) == 2 and tab.value("Name of the water") == "Water 1"
}
