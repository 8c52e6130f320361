import test_tabs { css, open_tab }

with test_tabs

test "changes can be undone and redone, by the buttons or the keys" {
  tab = open_tab("/")
  tab.click("Ring")
  expect tab.is_disabled("Undo")
  tab.click("Add a chiller")
  tab.click("Remove a hall")
  tab.click("Undo")
  expect tab.texts(css("output")) == ["4", "3", "4"]
  tab.press("control+z")
  expect tab.texts(css("output")) == ["3", "3", "4"] and tab.is_disabled("Undo")
  tab.press("control+shift+z")
  tab.click("Redo")
  expect tab.texts(css("output")) == ["4", "3", "3"] and tab.is_disabled("Redo")
}

test "an example replaces the plant, and Undo brings that back" {
  tab = open_tab("/")
  tab.click("Add a pump")
  tab.click("Show me one")
  tab.click("Examples")
  tab.click("A maintainable campus")
  tab.click("Open it")
  expect tab.texts(css("output")) == ["5", "4", "6"]
  expect tab.is_visible("Maintainable") and tab.is_visible("All valves open")
  tab.click("Undo")
  expect tab.texts(css("output")) == ["3", "4", "4"]
}

test "someone who picks an example and then leaves still has their own plant" {
  tab = open_tab("/")
  tab.click("Add a pump")
  tab.click("Examples")
  tab.click("The lowest bid")
  tab.reload()
  expect tab.texts(css("output")) == ["3", "4", "4"]
}

test "one example follows another unasked, until it has been changed" {
  tab = open_tab("/")
  for label in ["Examples", "A maintainable campus", "Examples", "The lowest bid"] {
    tab.click(label)
  }

  expect tab.texts(css("output")) == ["2", "2", "3"]
  for label in ["Add a pump", "Show me one", "Examples", "The lowest bid"] { tab.click(label) }
  expect tab.texts(css("dialog h2")) == ["Open this example plant?"]
  tab.click("Keep mine")
  expect tab.texts(css("output")) == ["2", "3", "3"]
  expect tab.count(css(".permit")) == 1 and tab.is_focused("Examples")
}
