import test_tabs { open_tab }
import ./steps { copied_link, equipment, has_plan, verdict }

with test_tabs

const small_plant = "/#branching_2_900_1_40_500_machines__end"

test "a copied link opens the same plant in another browser, and only once" {
  mine = open_tab("/")
  mine.click("Fix them all")
  theirs = open_tab("/#{copied_link(mine)}", browser: "theirs")
  expect verdict(theirs) == "Maintainable: All 142 repairs can be done while running."
  theirs.click("Add a pump")
  theirs.reload()
  expect equipment(theirs) == "3 chillers, 4 pumps, 4 halls" and not theirs.is_visible("Keep mine")
}

test "a link asks before it replaces someone's own plant" {
  tab = open_tab("/")
  tab.click("Add a pump")
  tab.visit(small_plant)
  tab.click("Keep mine")
  expect equipment(tab) == "3 chillers, 4 pumps, 4 halls"
  other = open_tab(small_plant)
  other.click("Open it")
  expect equipment(other) == "2 chillers, 1 pump, 1 hall"
}

test "a damaged link says so, and changes nothing" {
  tab = open_tab("/#branching_2_900")
  expect tab.is_visible("That link is damaged, so its plant couldn't be opened.")
  expect equipment(tab) == "3 chillers, 3 pumps, 4 halls"
}

test "one link after another leaves Undo and the open repair alone" {
  tab = open_tab("/")
  tab.click("Add a pump")
  tab.click("Show me one")
  for _ in 0..2 {
    tab.visit(small_plant)
    tab.click("Keep mine")
  }

  expect has_plan(tab)
  tab.click("Undo")
  expect equipment(tab) == "3 chillers, 3 pumps, 4 halls"
}
