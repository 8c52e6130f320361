// Undoes and redoes typing. That's the browser's own work, so these tests run in Chromium.
import test_tabs { BrowserTab, css, open_tab }
import ./steps { enter, loads, roomy_with, verdict }

with test_tabs

fn tab_with_a_load_and_a_pump() -> BrowserTab {
  tab = open_tab(roomy_with([]))
  enter(tab, "Hall A load in kW", "1500")
  tab.click("Add a pump")
  tab
}

fn click_background(tab: BrowserTab) { tab.click(css("h1")) }

test "Ctrl+Z in the search box leaves the loads alone" {
  set_time_limit(120s)
  tab = tab_with_a_load_and_a_pump()
  tab.click("Search")
  for _ in 0..3 { tab.press("control+z") }
  if each(true, false) { tab.press("control+shift+z") }
  click_background(tab)
  for _ in 0..2 {
    expect loads(tab) == ["1500", "600", "500", "400"]
    expect tab.texts(css("output")) == ["3", "4", "4"]
    expect verdict(tab) == "Not maintainable: 27 of 165 repairs can't be done while running."
    tab.reload()
  }
}

test "Ctrl+Z in one hall's field takes back just the typing there" {
  set_time_limit(120s)
  tab = tab_with_a_load_and_a_pump()
  tab.type("Hall B load in kW", "900")
  for _ in 0..4 { tab.press("control+z") }
  click_background(tab)
  expect loads(tab) == ["1500", "600", "500", "400"]
  tab.press("control+z")
  expect tab.texts(css("output")) == ["3", "3", "4"]
  expect verdict(tab) == "Not maintainable: 54 of 154 repairs can't be done while running."
}
