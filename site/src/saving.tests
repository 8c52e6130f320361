import json
import test_tabs { BrowserTab, open_tab, wait }
import ./examples { Example }
import ./samples { roomy, with_jobs }
import ./steps { enter, equipment, saved_text, unreadable, verdict }

with test_tabs

test "the plant is still there after a reload" {
  tab = open_tab("/")
  tab.click("Fix them all")
  tab.reload()
  expect verdict(tab) == "Maintainable: All 142 repairs can be done while running."
}

test "two tabs work on one plant, and Undo can't erase the other's change" {
  (first, second) = (open_tab("/"), open_tab("/"))
  first.click("Add a chiller")
  second.click("Add a pump")
  expect first.is_disabled("Undo")
  first.click("Add a hall")
  expect equipment(first) == "4 chillers, 4 pumps, 5 halls"
  expect equipment(second) == "4 chillers, 4 pumps, 5 halls"
}

test "a saved plant that breaks the limits gives way to the first one" {
  tab = open_tab("/")
  tab.click("Add a pump")
  text = saved_text(tab) else panic("each change is saved")
  tab.store(:local, "design", text.replace(`"chillers":3`, `"chillers":0`))
  tab.reload()
  expect equipment(tab) == "3 chillers, 3 pumps, 4 halls"
}

// Returns a tab that has just opened with half of a saved plant.
fn tab_with_damaged_plant() -> BrowserTab {
  tab = open_tab("/")
  tab.click("Add a hall")
  text = saved_text(tab) else panic("each change is saved")
  tab.store(:local, "design", text[..text.size / 2], is_heard: false)
  tab.reload()
  tab
}

test "a saved plant that was cut short is reported, until the plant is changed" {
  tab = tab_with_damaged_plant()
  expect equipment(tab) == "3 chillers, 3 pumps, 4 halls" and tab.is_visible(unreadable)
  tab.click("Add a pump")
  expect not tab.is_visible(unreadable)
  tab.reload()
  expect equipment(tab) == "3 chillers, 4 pumps, 4 halls" and not tab.is_visible(unreadable)
}

test "however a saved plant is damaged, the page says so until that's dismissed" {
  set_time_limit(120s)
  text = json.encode(Example.lowest_bid.design())
  damaged: List<Text> = [
    "",
    "null",
    "\{}",
    "not a plant",
    text[..text.size - 1],
    text.replace(`"chillers":2`, `"chillers":7`),
    text.replace("700,600,500", ""),
    text.replace("branching", "mesh"),
    json.encode(with_jobs(roomy, ["CH1", "CH1"])),
    json.encode(with_jobs(roomy, ["CH1", "V-CH1-1"])),
    json.encode(Design { ..with_jobs(roomy, ["CH3"]), chillers: 2 }),
  ]

  tab = open_tab("/")
  for bad in damaged {
    tab.store(:local, "design", bad)
    tab.reload()
    expect (bad, tab.is_visible(unreadable)) == (bad, true)
    expect equipment(tab) == "3 chillers, 3 pumps, 4 halls"
    tab.click("Dismiss")
    expect not tab.is_visible(unreadable) and saved_text(tab) == bad
  }
}

test "the notice of a lost plant outlasts a wait and a refused size, but no change, saved or not" {
  tab = tab_with_damaged_plant()
  enter(tab, "Chiller size in kW", "abc")
  wait(10m)
  expect tab.is_visible(unreadable)
  tab.set_storage_full(each(false, true))
  for label in ["Add a pump", "Undo"] {
    tab.click(label)
    expect not tab.is_visible(unreadable)
  }
}

test "a tab that still has its plant doesn't call that the starting plant" {
  tab = open_tab("/")
  tab.click("Add a pump")
  tab.store(:local, "design", "damaged")
  expect equipment(tab) == "3 chillers, 4 pumps, 4 halls" and not tab.is_visible(unreadable)
}

test "a first visit says nothing of a saved plant" {
  tab = open_tab("/")
  expect not tab.is_visible(unreadable)
  tab.reload()
  expect not tab.is_visible(unreadable)
}

// Returns a tab that has a fourth pump, and a fifth hall to redo, but couldn't save them.
fn tab_with_unsaved_work() -> BrowserTab {
  tab = open_tab("/")
  tab.set_storage_full(true)
  for label in ["Add a pump", "Add a hall", "Undo"] { tab.click(label) }
  tab.set_storage_full(false)
  tab
}

test "changes that couldn't be saved are saved with the next one" {
  tab = tab_with_unsaved_work()
  tab.click("Add a chiller")
  tab.reload()
  expect equipment(tab) == "4 chillers, 4 pumps, 4 halls"
}

test "a tab that couldn't save doesn't go on to save over another's work" {
  set_time_limit(120s)
  (tab, other) = (tab_with_unsaved_work(), open_tab("/"))
  other.click("Add a chiller")
  tab.click(each("Remove a hall", "Undo", "Redo", "Fix them all"))
  other.reload()
  expect equipment(other) == "4 chillers, 3 pumps, 4 halls"
  expect tab.is_visible("Your changes couldn't be saved on this device.")
}
