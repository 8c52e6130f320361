import test_tabs { css, open_tab }
import ./steps { choose_example, equipment, has_plan, verdict }

with test_tabs

test "changes can be undone and redone, by the buttons or the keys" {
  tab = open_tab("/")
  tab.click("Ring")
  expect tab.is_disabled("Undo")
  tab.click("Add a chiller")
  tab.click("Remove a hall")
  tab.click("Undo")
  expect equipment(tab) == "4 chillers, 3 pumps, 4 halls"
  tab.press("control+z")
  expect equipment(tab) == "3 chillers, 3 pumps, 4 halls" and tab.is_disabled("Undo")
  tab.press("control+shift+z")
  tab.click("Redo")
  expect equipment(tab) == "4 chillers, 3 pumps, 3 halls" and tab.is_disabled("Redo")
}

test "an example replaces the plant, and Undo brings that back" {
  tab = open_tab("/")
  tab.click("Add a pump")
  tab.click("Show me one")
  choose_example(tab, "A maintainable campus")
  tab.click("Open it")
  expect equipment(tab) == "5 chillers, 4 pumps, 6 halls"
  expect tab.is_visible("Maintainable") and tab.is_visible("All valves open")
  tab.click("Undo")
  expect equipment(tab) == "3 chillers, 4 pumps, 4 halls"
}

test "someone who picks an example and then leaves still has their own plant" {
  tab = open_tab("/")
  tab.click("Add a pump")
  choose_example(tab, "The lowest bid")
  tab.reload()
  expect equipment(tab) == "3 chillers, 4 pumps, 4 halls"
}

test "one example follows another unasked, until it has been changed" {
  tab = open_tab("/")
  for label in ["Examples", "A maintainable campus", "Examples", "The lowest bid"] {
    tab.click(label)
  }

  expect equipment(tab) == "2 chillers, 2 pumps, 3 halls"
  for label in ["Add a pump", "Show me one", "Examples", "The lowest bid"] { tab.click(label) }
  expect tab.texts(css("dialog h2")) == ["Open this example plant?"]
  tab.click("Keep mine")
  expect equipment(tab) == "2 chillers, 3 pumps, 3 halls"
  expect has_plan(tab) and tab.is_focused("Examples")
}

test "the examples range from mostly blocked to maintainable" {
  set_time_limit(120s)
  tab = open_tab("/")
  choose_example(tab, "The lowest bid")
  expect verdict(tab) == "Not maintainable: 61 of 67 repairs can't be done while running."
  choose_example(tab, "Spares, but no way round")
  expect verdict(tab) == "Not maintainable: 95 of 145 repairs can't be done while running."
  choose_example(tab, "A maintainable campus")
  expect verdict(tab) == "Maintainable: All 231 repairs can be done while running."
}
