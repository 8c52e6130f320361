import test_tabs { css, open_tab }
import ./steps { verdict }

with test_tabs

test "the plant is still there after a reload" {
  tab = open_tab("/")
  tab.click("Fix them all")
  tab.reload()
  expect verdict(tab) == "Maintainable: All 142 repairs can be done while running."
}

test "two tabs work on one plant, and Undo can't erase the other's change" {
  (first, second) = (open_tab("/"), open_tab("/"))
  first.click("Add a chiller")
  second.click("Add a pump")
  expect first.is_disabled("Undo")
  first.click("Add a hall")
  expect first.texts(css("output")) == ["4", "4", "5"]
  expect second.texts(css("output")) == ["4", "4", "5"]
}

test "a saved plant that breaks the limits gives way to the first one" {
  tab = open_tab("/")
  tab.click("Add a pump")
  text = tab.stored(:local, "design") else panic("each change is saved")
  tab.store(:local, "design", text.replace(`"chillers":3`, `"chillers":0`))
  tab.reload()
  expect tab.texts(css("output")) == ["3", "3", "4"]
}
