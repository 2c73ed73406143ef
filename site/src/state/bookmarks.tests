import random
import test_tabs { css, open_tab, role, wait }
import ../page_helpers {
  open_asha, open_panel, open_pond_and_trough, paste, results_shown, set_field, set_ring,
}
import ../rules/helpers { walk }

with test_tabs

test "Results stays on a water that she renames" {
  tab = open_asha(List.filled_by(11, x => (F64(x), 0.0)))
  set_ring(tab, "0", "0", "5")
  tab.click("Add a ring")
  set_ring(tab, "8", "0", "2")
  open_panel(tab, "Results")
  tab.type("Results for", "Water 2")
  expect results_shown(tab) == ["Asha 0:04.0 0:00.0 0:00.0 0:00.0 1"]
  open_panel(tab, "Waters")
  set_field(tab, "Name of the water", "Pan")
  open_panel(tab, "Results")
  expect tab.value("Results for") == "Pan"
    and results_shown(tab) == ["Asha 0:04.0 0:00.0 0:00.0 0:00.0 1"]
}

// Asha has 5 s at the water that starts as Pond, and 3 s at the one that starts as Trough.
test "whatever is renamed, undone or redone, the water that she chose or picked stays so" {
  set_time_limit(120s)
  tab = open_pond_and_trough(List.filled_by(11, x => x))
  open_panel(tab, "Results")
  tab.type("Results for", "Trough")
  var rng = random.new(1), renamed = 1, step = 0
  var history: List<List<Text>> = [["Pond", "Trough"]]
  for _ in 0..30 {
    open_panel(tab, "Waters")
    match rng.below(4) {
      0 if step > 0 => {
        tab.click("Undo")
        step -= 1
      }
      1 | 2 if step + 1 < history.size => {
        tab.click("Redo")
        step += 1
      }
      // There are only three names, so one water often takes what the other was called.
      else => {
        renamed = rng.below(2)
        var names = copy history[step]
        tab.click(css(".water", showing: names[renamed]))
        names[renamed] = ["Pond", "Trough", "Pan"].filter(name => not names.has(name))[0]
        set_field(tab, "Name of the water", names[renamed])
        history.truncate(step + 1)
        history.push(names)
        step += 1
      }
    }

    expect tab.value("Name of the water") == history[step][renamed]
    open_panel(tab, "Results")
    expect tab.value("Results for") == history[step][1]
    expect results_shown(tab) == ["Asha 0:03.0 0:00.0 0:00.0 0:00.0 1"]
  }
}

test "an unsaved outline still replaces its own water, once that water's renaming is undone" {
  tab = open_pond_and_trough([0, 4])
  tab.click("Edit the corners")
  for button in [role(:tab, "Results"), "Undo", role(:tab, "Waters")] { tab.click(button) }
  tab.click("Save the outline")
  expect tab.texts(css(".water strong")) == ["Pond", "Water 1"]
}

test "Results shows all waters while its own is removed, and that one again after Undo" {
  tab = open_tab("/")
  for button in [role(:tab, "Waters"), "Add a ring", role(:tab, "Results")] { tab.click(button) }
  for_all = results_shown(tab)
  tab.type("Results for", "Water 2")
  for_second = results_shown(tab)
  expect for_second != for_all
  for button in [role(:tab, "Waters"), "Remove it", role(:tab, "Results")] { tab.click(button) }
  expect tab.value("Results for") == "" and results_shown(tab) == for_all
  tab.click("Undo")
  expect tab.value("Results for") == "Water 2" and results_shown(tab) == for_second
  tab.type("Results for", "All waters")
  expect tab.value("Results for") == "" and results_shown(tab) == for_all
}

test "a water that's renamed in another tab stays picked, chosen and outlined in this one" {
  tab = open_pond_and_trough([0, 4])
  open_panel(tab, "Results")
  tab.type("Results for", "Trough")
  for button in [role(:tab, "Waters"), "Edit the corners"] { tab.click(button) }
  other = open_tab("/")
  for button in [role(:tab, "Waters"), css(".water", showing: "Trough")] { other.click(button) }
  set_field(other, "Name of the water", "Pan")
  wait(1s)
  expect tab.is_visible("The outline of Pan")
  tab.click("Cancel")
  expect tab.value("Name of the water") == "Pan"
  open_panel(tab, "Results")
  expect tab.value("Results for") == "Pan"
}

test "a water isn't picked or chosen in another recording, though one there has its name" {
  tab = open_tab("/")
  for button in [role(:tab, "Waters"), "Add a ring"] { tab.click(button) }
  paste(tab, walk("a", 0, 9, 0.0, 0.0, dx: 1.0))
  for button in ["Add a ring", role(:tab, "Results")] { tab.click(button) }
  tab.type("Results for", "Water 2")
  for _ in 0..2 { tab.click("Undo") }
  expect tab.value("Results for") == ""
  open_panel(tab, "Waters")
  expect tab.count(css(".water")) == 2 and tab.value("Name of the water") == "Water 1"
}
