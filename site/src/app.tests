import test_tabs { css, open_tab, wait }
import ./design { Design }
import ./link { write_link }
import ./names { Item }
import ./pipework { build }
import ./samples { largest }
import ./steps { pick_by_key, roomy_with, toggle_valve }

with test_tabs

test "the first plant is drawn with its machines, halls and valves" {
  tab = open_tab("/")
  expect tab.texts(css(".drawing .tag")).join(" ") == "CH1 CH2 CH3 P1 P2 P3 A1 A2 B1 B2 C1 C2 D1 D2"
  expect tab.texts(css(".caption text")) == ["Pumps", "3 × 50 L/s", "Chillers", "3 × 1,200 kW"]
  expect tab.texts(css(".room .reading")) == ["700 kW", "600 kW", "500 kW", "400 kW"]
  expect tab.count(css(".drawing .valve")) == 14 * 4
}

test "a newcomer can mend a first repair by the steps in README.md" {
  set_time_limit(120s)
  tab = open_tab("/")
  expect tab.is_visible("16 of 126 repairs can't be done while running.")
  tab.click("Show me one")
  expect tab.texts(css(".permit h2")) == ["Repairing V-P3-6"]
  expect tab.texts(css(".left-idle li")) == ["P2", "P3"]
  expect tab.texts(css(".meters .short .number")) == ["550 of 600 kW", "0 of 500 kW", "0 of 400 kW"]
  expect tab.is_visible("To allow it, fit V-P2-5 (Pumped valve south of P2).")
  tab.click("Do that")
  expect tab.is_visible("Can be done while running")
  expect tab.is_visible("15 of 127 repairs can't be done while running.")
  tab.click("Fix them all")
  expect tab.is_visible("Maintainable")
}

const largest_plant = "/#branching_6_2000_6_80_1600.1600.1200.1200.1000.1000_bare__end"

test "the largest plant can be taken from no valves to maintainable" {
  set_time_limit(120s)
  tab = open_tab(largest_plant)
  tab.click("Fix them all")
  expect tab.is_visible("Maintainable")
  tab.type("Valves", "Two between tees")
  expect tab.is_visible("All 264 repairs can be done while running.")
}

test "the whole drawing fits in the window, and the page fits a phone" {
  set_time_limit(120s)
  tab = open_tab(largest_plant)
  tab.resize(1920, 950)
  board = tab.bounding_box(css(".board"))
  expect board.y + board.height <= 950.0
  tab.click("Show me one")
  tab.resize(360, 800)
  expect not tab.overflows_horizontally(css("html"))
}

test "when zoomed in, a click fits a valve but a drag from the same spot only pans" {
  set_time_limit(120s)
  tab = open_tab("/")
  tab.resize(1440, 900)
  tab.click("Fit valves")
  tab.click("Zoom in")
  wait(1s)
  tab.drag(css(".socket[aria-label^='Fit V-CH1-5']"), css(".total .figure"))
  expect tab.count(css(".drawing .valve")) == 56
  wait(1s)
  toggle_valve(tab, "V-CH1-5")
  expect tab.count(css(".drawing .valve")) == 57
}

test "random clicks and typing never make it panic" {
  set_time_limit(120s)
  busy = roomy_with(["CH2", "SP-A2"])
  open_tab(each("/", "/#branching_1_900_1_40_500_bare__end", busy[..])).run_random_steps(60)
}

test "every part of the largest plant can be under way at once" {
  set_time_limit(120s)
  jobs = build(largest).parts.map(part => Item.part(part))
  tab = open_tab("/#{write_link(Design { ..largest, jobs, hall_loads: List.filled(6, 500) })}")
  expect tab.is_visible("With 120 jobs under way, 144 of the other 144 repairs have to wait.")
  pick_by_key(tab, "V-CH1-1")
  expect tab.is_visible("Has to wait for more than one job")
}
