import json
import test_tabs { BrowserTab, css, open_tab, wait }
import ./examples { Example }
import ./samples { roomy, with_jobs }
import ./steps {
  changed_elsewhere, copied_link, enter, equipment, loads, messages, miss_a_change, roomy_with,
  saved_text, toggle_valve, unreadable, verdict,
}

with test_tabs

test "the plant is still there after a reload" {
  tab = open_tab("/")
  tab.click("Fix them all")
  tab.reload()
  expect verdict(tab) == "Maintainable: All 142 repairs can be done while running."
}

test "two tabs work on one plant, and Undo can't erase the other's change" {
  (first, second) = (open_tab("/"), open_tab("/"))
  first.click("Add a chiller")
  second.click("Add a pump")
  expect first.is_disabled("Undo")
  first.click("Add a hall")
  expect equipment(first) == "4 chillers, 4 pumps, 5 halls"
  expect equipment(second) == "4 chillers, 4 pumps, 5 halls"
}

test "a saved plant that breaks the limits gives way to the first one" {
  tab = open_tab("/")
  tab.click("Add a pump")
  text = saved_text(tab) else panic("each change is saved")
  tab.store(:local, "design", text.replace(`"chillers":3`, `"chillers":0`))
  tab.reload()
  expect equipment(tab) == "3 chillers, 3 pumps, 4 halls"
}

// Returns a tab that has just opened with half of a saved plant.
fn tab_with_damaged_plant() -> BrowserTab {
  tab = open_tab("/")
  tab.click("Add a hall")
  text = saved_text(tab) else panic("each change is saved")
  tab.store(:local, "design", text[..text.size / 2], is_heard: false)
  tab.reload()
  tab
}

test "a saved plant that was cut short is reported, until the plant is changed" {
  tab = tab_with_damaged_plant()
  expect equipment(tab) == "3 chillers, 3 pumps, 4 halls" and tab.is_visible(unreadable)
  tab.click("Add a pump")
  expect not tab.is_visible(unreadable)
  tab.reload()
  expect equipment(tab) == "3 chillers, 4 pumps, 4 halls" and not tab.is_visible(unreadable)
}

test "however a saved plant is damaged, the page says so until that's dismissed" {
  set_time_limit(120s)
  text = json.encode(Example.lowest_bid.design())
  damaged: List<Text> = [
    "",
    "null",
    "\{}",
    "not a plant",
    text[..text.size - 1],
    text.replace(`"chillers":2`, `"chillers":7`),
    text.replace("700,600,500", ""),
    text.replace("branching", "mesh"),
    json.encode(with_jobs(roomy, ["CH1", "CH1"])),
    json.encode(with_jobs(roomy, ["CH1", "V-CH1-1"])),
    json.encode(Design { ..with_jobs(roomy, ["CH3"]), chillers: 2 }),
  ]

  tab = open_tab("/")
  for bad in damaged {
    tab.store(:local, "design", bad)
    tab.reload()
    expect (bad, tab.is_visible(unreadable)) == (bad, true)
    expect equipment(tab) == "3 chillers, 3 pumps, 4 halls"
    tab.click("Dismiss")
    expect not tab.is_visible(unreadable) and saved_text(tab) == bad
  }
}

test "the message outlasts a wait and a refused size, but not a change, even one that isn't saved" {
  tab = tab_with_damaged_plant()
  enter(tab, "Chiller size in kW", "abc")
  wait(10m)
  expect tab.is_visible(unreadable)
  tab.set_storage_full(each(false, true))
  for label in ["Add a pump", "Undo"] {
    tab.click(label)
    expect not tab.is_visible(unreadable)
  }
}

test "a tab that still has its plant doesn't call that the starting plant" {
  tab = open_tab("/")
  tab.click("Add a pump")
  tab.store(:local, "design", "damaged")
  expect equipment(tab) == "3 chillers, 4 pumps, 4 halls" and not tab.is_visible(unreadable)
}

test "a first visit says nothing of a saved plant" {
  tab = open_tab("/")
  expect not tab.is_visible(unreadable)
  tab.reload()
  expect not tab.is_visible(unreadable)
}

// It has two chillers, two pumps and three halls, and isn't one of the examples.
const newer_plant = Design { ..Example.lowest_bid.design(), chiller_kw: 1300 }

test "Undo and Redo can't erase a change that this tab never heard of" {
  tab = open_tab("/")
  for label in ["Add a pump", "Add a hall", "Undo"] { tab.click(label) }
  miss_a_change(tab, newer_plant)
  tab.click(each("Undo", "Redo"))
  expect equipment(tab) == "2 chillers, 2 pumps, 3 halls"
  expect tab.is_disabled("Undo") and tab.is_disabled("Redo")
  expect messages(tab) == [changed_elsewhere]
}

test "a load isn't saved in a tab that has fallen behind, whether or not its hall is still there" {
  tab = open_tab("/")
  miss_a_change(tab, newer_plant)
  enter(tab, "Hall {each("A", "D")} load in kW", "100")
  expect equipment(tab) == "2 chillers, 2 pumps, 3 halls" and tab.is_visible("1,800 kW in all")
  expect messages(tab) == [changed_elsewhere]
}

test "a remedy for the plant that was showing doesn't replace a newer one" {
  tab = open_tab("/")
  tab.click("Show me one")
  miss_a_change(tab, newer_plant)
  tab.click(each("Fix them all", "Do that"))
  expect equipment(tab) == "2 chillers, 2 pumps, 3 halls"
  expect tab.is_visible(changed_elsewhere)
  expect not tab.screen().contains("The fix was")
}

test "a link asks before it replaces a plant that this tab never heard of" {
  tab = open_tab("/")
  miss_a_change(tab, newer_plant)
  tab.visit("/#branching_2_900_1_40_500_machines__end")
  expect tab.texts(css("dialog button")) == ["Keep mine", "Open it"]
  tab.click("Keep mine")
  expect equipment(tab) == "2 chillers, 2 pumps, 3 halls"
}

const without_hall_b = "ring_3_1200_3_50_700.500.400_double__end"

fn tab_that_missed_a_removal() -> BrowserTab {
  tab = open_tab(roomy_with([]))
  tab.click("Fit valves")
  miss_a_change(tab, Design { ..roomy, hall_loads: [700, 500, 400] })
  tab
}

test "a load isn't given to whichever hall now has that letter, until it's entered again" {
  set_time_limit(120s)
  tab = tab_that_missed_a_removal()
  enter(tab, "Hall B load in kW", "650")
  expect loads(tab) == ["700", "500", "400"] and messages(tab) == [changed_elsewhere]
  expect copied_link(tab) == without_hall_b
  enter(tab, "Hall B load in kW", "650")
  expect loads(tab) == ["700", "650", "400"]
  tab.reload()
  expect loads(tab) == ["700", "650", "400"]
}

test "nor is a valve taken out, a pump added or the layout changed on a plant that wasn't shown" {
  set_time_limit(120s)
  tab = tab_that_missed_a_removal()
  match each("V-B1-1", "Add a pump", "Branching") {
    "V-B1-1" => toggle_valve(tab, "V-B1-1")
    label => tab.click(label)
  }

  expect loads(tab) == ["700", "500", "400"] and messages(tab) == [changed_elsewhere]
  tab.reload()
  expect copied_link(tab) == without_hall_b
}

test "the press that shows the newer plant doesn't go on to change it, but the next one does" {
  set_time_limit(120s)
  tab = tab_that_missed_a_removal()
  tab.resize(1440, 900)
  theirs = saved_text(tab)
  if each(true, false) {
    // The field is left as the button goes down, and the click comes as it goes up.
    tab.type("Hall B load in kW", "650")
    tab.click(each("Remove hall B", "Add a pump"))
  } else {
    tab.double_click("Add a pump")
  }

  expect saved_text(tab) == theirs and messages(tab) == [changed_elsewhere]
  if each(true, false) { tab.click("Add a pump") } else { tab.press_in("Add a pump", "enter") }
  expect equipment(tab) == "3 chillers, 4 pumps, 3 halls"
}

// Returns a tab that has a fourth pump, and a fifth hall to redo, but couldn't save them.
fn tab_with_unsaved_work() -> BrowserTab {
  tab = open_tab("/")
  tab.set_storage_full(true)
  for label in ["Add a pump", "Add a hall", "Undo"] { tab.click(label) }
  tab.set_storage_full(false)
  tab
}

test "changes that couldn't be saved are saved with the next one" {
  tab = tab_with_unsaved_work()
  tab.click("Add a chiller")
  tab.reload()
  expect equipment(tab) == "4 chillers, 4 pumps, 4 halls"
}

test "a tab that couldn't save doesn't go on to save over another's work" {
  set_time_limit(120s)
  (tab, other) = (tab_with_unsaved_work(), open_tab("/"))
  other.click("Add a chiller")
  tab.click(each("Remove a hall", "Undo", "Redo", "Fix them all"))
  other.reload()
  expect equipment(other) == "4 chillers, 3 pumps, 4 halls"
  expect tab.is_visible("Your changes couldn't be saved on this device.")
}
