// Undoes and redoes typing. That's the browser's own work, so these tests run in Chromium.
import test_tabs { BrowserTab, css, open_tab }
import ./steps { choose_example, enter, equipment, loads, roomy_with, verdict }

with test_tabs

fn tab_with_a_load_and_a_pump() -> BrowserTab {
  tab = open_tab(roomy_with([]))
  enter(tab, "Hall A load in kW", "1500")
  tab.click("Add a pump")
  tab
}

fn click_background(tab: BrowserTab) { tab.click(css("h1")) }

test "Ctrl+Z in the search box leaves the loads alone" {
  set_time_limit(120s)
  tab = tab_with_a_load_and_a_pump()
  tab.click("Search")
  for _ in 0..3 { tab.press("control+z") }
  if each(true, false) { tab.press("control+shift+z") }
  click_background(tab)
  for _ in 0..2 {
    expect loads(tab) == ["1500", "600", "500", "400"]
    expect equipment(tab) == "3 chillers, 4 pumps, 4 halls"
    expect verdict(tab) == "Not maintainable: 27 of 165 repairs can't be done while running."
    tab.reload()
  }
}

test "Ctrl+Z in one hall's field takes back just the typing there" {
  set_time_limit(120s)
  tab = tab_with_a_load_and_a_pump()
  tab.type("Hall B load in kW", "900")
  for _ in 0..4 { tab.press("control+z") }
  click_background(tab)
  expect loads(tab) == ["1500", "600", "500", "400"]
  tab.press("control+z")
  expect equipment(tab) == "3 chillers, 3 pumps, 4 halls"
  expect verdict(tab) == "Not maintainable: 54 of 154 repairs can't be done while running."
}

const fields: List<Text> = [
  "Chiller size in kW",
  "Pump size in L/s",
  "Hall A load in kW",
  "Hall B load in kW",
  "Search",
]

// Types in every field, and in `last` after the others.
fn tab_with_typing(last: Str) -> BrowserTab {
  tab = open_tab("/#ring_1_900_1_40_500.400_bare__end")
  expect tab.count(css("input:not([type=checkbox]), textarea")) == fields.size
  for field in fields.sorted_by(it => it == last) { enter(tab, field, "77") }
  tab
}

fn values_beside(tab: BrowserTab, field: Str) -> List<Text> {
  fields.filter(other => other != field).map(other => tab.value(other))
}

test "undoing and redoing in a field touches no other, wherever the last typing was" {
  set_time_limit(300s)
  last = each(fields)
  tab = tab_with_typing(last)
  for field in fields {
    tab.focus(field)
    others = values_beside(tab, field)
    for keys in ["control+z", "control+shift+z", "control+z", "control+y"] {
      for _ in 0..3 {
        tab.press(keys)
        expect (field, keys, values_beside(tab, field)) == (field, keys, others)
        expect tab.is_focused(field)
      }
    }
  }
}

test "a field's own typing can be undone and redone" {
  set_time_limit(120s)
  field = each(fields)
  tab = tab_with_typing(last: field)
  tab.type(field, "8")
  tab.press("control+z")
  expect tab.value(field) != "8"
  tab.press("control+shift+z")
  expect tab.value(field) == "8"
}

test "outside the fields, the browser's undo and redo touch none of them" {
  set_time_limit(120s)
  tab = tab_with_typing(last: "Hall A load in kW")
  tab.press("control+z")
  click_background(tab)
  before = values_beside(tab, "")

  // The page has no Ctrl+Y of its own, and its Ctrl+Z isn't heard while it's asking a question.
  if each(true, false) {
    tab.press("control+y")
  } else {
    choose_example(tab, "The lowest bid")
    for _ in 0..3 { tab.press("control+z") }
    tab.click("Keep mine")
  }

  expect values_beside(tab, "") == before
}
