// A tab that has missed another's change. controls.tests tries every control in such a tab, and
// these are the single cases.
import test_tabs { BrowserTab, css, open_tab }
import ./design { Design }
import ./examples { Example }
import ./samples { roomy, with_jobs }
import ./steps {
  changed_elsewhere, copied_link, enter, equipment, loads, messages, miss_a_change, pick_by_key,
  roomy_with, saved_jobs, saved_text, start, toggle_valve, verdict,
}

with test_tabs

// It has two chillers, two pumps and three halls, and isn't one of the examples.
const newer_plant = Design { ..Example.lowest_bid.design(), chiller_kw: 1300 }

test "Undo and Redo can't erase a change that this tab never heard of" {
  tab = open_tab("/")
  for label in ["Add a pump", "Add a hall", "Undo"] { tab.click(label) }
  miss_a_change(tab, newer_plant)
  tab.click(each("Undo", "Redo"))
  expect equipment(tab) == "2 chillers, 2 pumps, 3 halls"
  expect tab.is_disabled("Undo") and tab.is_disabled("Redo")
  expect messages(tab) == [changed_elsewhere]
}

test "a load isn't saved in a tab that has fallen behind, whether or not its hall is still there" {
  tab = open_tab("/")
  miss_a_change(tab, newer_plant)
  enter(tab, "Hall {each("A", "D")} load in kW", "100")
  expect equipment(tab) == "2 chillers, 2 pumps, 3 halls" and tab.is_visible("1,800 kW in all")
  expect messages(tab) == [changed_elsewhere]
}

test "a remedy for the plant that was showing doesn't replace a newer one" {
  tab = open_tab("/")
  tab.click("Show me one")
  miss_a_change(tab, newer_plant)
  tab.click(each("Fix them all", "Do that"))
  expect equipment(tab) == "2 chillers, 2 pumps, 3 halls"
  expect tab.is_visible(changed_elsewhere)
  expect not tab.screen().contains("The fix was")
}

test "a link asks before it replaces a plant that this tab never heard of" {
  tab = open_tab("/")
  miss_a_change(tab, newer_plant)
  tab.visit("/#branching_2_900_1_40_500_machines__end")
  expect tab.texts(css("dialog button")) == ["Keep mine", "Open it"]
  tab.click("Keep mine")
  expect equipment(tab) == "2 chillers, 2 pumps, 3 halls"
}

const without_hall_b = "ring_3_1200_3_50_700.500.400_double__end"

fn tab_that_missed_a_removal() -> BrowserTab {
  tab = open_tab(roomy_with([]))
  tab.click("Fit valves")
  miss_a_change(tab, Design { ..roomy, hall_loads: [700, 500, 400] })
  tab
}

test "a load isn't given to whichever hall now has that letter, until it's entered again" {
  set_time_limit(120s)
  tab = tab_that_missed_a_removal()
  enter(tab, "Hall B load in kW", "650")
  expect loads(tab) == ["700", "500", "400"] and messages(tab) == [changed_elsewhere]
  expect copied_link(tab) == without_hall_b
  enter(tab, "Hall B load in kW", "650")
  expect loads(tab) == ["700", "650", "400"]
  tab.reload()
  expect loads(tab) == ["700", "650", "400"]
}

test "a valve, a pump or the layout isn't changed on a plant that this tab hasn't shown" {
  set_time_limit(120s)
  tab = tab_that_missed_a_removal()
  match each("V-B1-1", "Add a pump", "Branching") {
    "V-B1-1" => toggle_valve(tab, "V-B1-1")
    label => tab.click(label)
  }

  expect loads(tab) == ["700", "500", "400"] and messages(tab) == [changed_elsewhere]
  tab.reload()
  expect copied_link(tab) == without_hall_b
}

test "no valves are taken out of a plant that this tab hasn't shown" {
  set_time_limit(120s)
  tab = tab_that_missed_a_removal()
  tab.click("Take out unneeded valves")
  expect messages(tab) == [changed_elsewhere] and tab.is_disabled("Undo")
  expect verdict(tab) == "Maintainable: All 132 repairs can be done while running."
  expect copied_link(tab) == without_hall_b
}

test "a tab that has fallen behind doesn't remove whichever hall now has that letter" {
  tab = open_tab(roomy_with([]))
  miss_a_change(tab, Design { ..roomy, hall_loads: [600, 500, 400] })
  tab.click(each("Remove hall B", "Remove hall D"))
  expect loads(tab) == ["600", "500", "400"]
  expect messages(tab) == [changed_elsewhere]
}

test "a job isn't started or handed back on a plan that another tab has made out of date" {
  (tag, button) = each(("CH1", "Start this job"), ("P1", "Hand back"))
  tab = open_tab(roomy_with(["P1"]))
  pick_by_key(tab, tag)
  miss_a_change(tab, with_jobs(roomy, ["P1", "PT-P1", "CH2"]))
  tab.click(button)
  expect saved_jobs(tab) == ["P1", "PT-P1", "CH2"] and messages(tab) == [changed_elsewhere]
}

test "confirming a job doesn't start it if another tab started one during the question" {
  tab = open_tab(roomy_with(["CH1"]))
  other = open_tab("/")
  start(tab, "CH2")
  start(other, "P1")
  tab.click("Start it")
  expect saved_jobs(tab) == ["CH1", "P1"] and messages(tab) == [changed_elsewhere]
}

test "the press that shows the newer plant doesn't go on to change it, but the next one does" {
  set_time_limit(120s)
  tab = tab_that_missed_a_removal()
  tab.resize(1440, 900)
  theirs = saved_text(tab)
  if each(true, false) {
    // The field is left as the button goes down, and the click comes as it goes up.
    tab.type("Hall B load in kW", "650")
    tab.click(each("Remove hall B", "Add a pump"))
  } else {
    tab.double_click("Add a pump")
  }

  expect saved_text(tab) == theirs and messages(tab) == [changed_elsewhere]
  if each(true, false) { tab.click("Add a pump") } else { tab.press_in("Add a pump", "enter") }
  expect equipment(tab) == "3 chillers, 4 pumps, 3 halls"
}
