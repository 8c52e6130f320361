// Removes halls by the buttons in their rows.
import test_tabs { BrowserTab, css, open_tab }
import ./design { Design, HallLoad }
import ./link { write_link }
import ./samples { largest, roomy }
import ./steps {
  choose_example, copied_link, enter, has_plan, hear_of_a_change, labeled, loads, messages,
  miss_a_change, pick_by_key, roomy_with, saved_plant, saved_text, toggle_valve, verdict,
}

with test_tabs

fn fitted(tab: BrowserTab, tags: [Str]) -> List<Bool> {
  tags.map(tag => tab.is_checked(css(".socket{labeled("Fit {tag}")}")))
}

fn repair_count(tab: BrowserTab) -> Int { tab.count(css(".drawing .piece")) }

test "a hall that's removed goes with its load, as one step that's saved" {
  set_time_limit(120s)
  tab = open_tab(roomy_with([]))
  tab.click("Remove hall B")
  expect loads(tab) == ["700", "500", "400"] and tab.is_visible("1,600 kW in all")
  expect verdict(tab) == "Maintainable: All 132 repairs can be done while running."
  expect copied_link(tab) == "ring_3_1200_3_50_700.500.400_double__end"
  tab.click("Undo")
  expect loads(tab) == ["700", "600", "500", "400"] and repair_count(tab) == 154
  tab.click("Redo")
  expect loads(tab) == ["700", "500", "400"]
  tab.reload()
  expect loads(tab) == ["700", "500", "400"] and repair_count(tab) == 132
}

test "removing a hall leaves the other valves following their pattern" {
  tab = open_tab("/")
  tab.click("Remove hall B")
  expect verdict(tab) == "Not maintainable: 14 of 108 repairs can't be done while running."
  expect tab.value("Valves") == "single"
}

test "a cooler that moves up takes its valves along, and one Undo brings back the very same plant" {
  set_time_limit(120s)
  tab = open_tab(roomy_with([]))
  tab.click("Fit valves")
  for tag in ["V-B1-1", "V-C2-1", "V-CH1-3"] { toggle_valve(tab, tag) }
  before = saved_text(tab)
  tab.click("Remove hall B")
  expect fitted(tab, ["V-B1-1", "V-C2-1", "V-B2-1", "V-CH1-3"]) == [true, true, false, false]
  expect repair_count(tab) == 130
  tab.click("Try a repair")
  pick_by_key(tab, "B2")
  expect tab.texts(css(".to-close code")).sorted() == ["V-B2-2", "V-B2-3", "V-B2-4"]
  tab.click("Undo")
  expect repair_count(tab) == 151 and saved_text(tab) == before
}

test "a removal leaves the mains' valves in place, and the next hall has just the pattern's" {
  set_time_limit(120s)
  tab = open_tab("/")
  tab.click("Fit valves")
  for tag in ["V-A2-3", "V-D1-3", "V-D1-1"] { toggle_valve(tab, tag) }
  tab.click("Remove hall A")
  expect loads(tab) == ["600", "500", "400"] and repair_count(tab) == 108
  expect fitted(tab, ["V-A2-3", "V-C1-1", "V-C1-3"]) == [true, false, false]
  tab.click("Add a hall")
  expect loads(tab) == ["600", "500", "400", "400"] and repair_count(tab) == 126
  expect fitted(tab, ["V-D1-1", "V-D1-3"]) == [true, false]
}

test "the minus button remembers its hall's valves, and leaves a plan open" {
  set_time_limit(120s)
  tab = open_tab("/#ring_3_1200_3_50_700.600.500.400_double_V-D1-1_end")
  pick_by_key(tab, "CH1")
  for label in ["Remove a hall", "Add a hall"] { tab.click(label) }
  expect has_plan(tab)
  expect copied_link(tab) == "ring_3_1200_3_50_700.600.500.500_double_V-D1-1_end"
}

test "removing a hall puts away an open plan, even one for a chiller" {
  set_time_limit(120s)
  tab = open_tab(roomy_with([]))
  enter(tab, "Hall A load in kW", "1500")
  expect verdict(tab) == "Not maintainable: 54 of 154 repairs can't be done while running."
  pick_by_key(tab, "CH1")
  expect has_plan(tab)
  tab.click("Remove hall A")
  expect not has_plan(tab)
  expect verdict(tab) == "Maintainable: All 132 repairs can be done while running."
}

test "a plan doesn't pass to another cooler when another tab removes its hall" {
  set_time_limit(120s)
  tab = open_tab(roomy_with([]))
  if each(false, true) { tab.reload() }
  pick_by_key(tab, "B1")
  expect has_plan(tab)
  open_tab("/").click("Remove hall B")
  expect not has_plan(tab) and repair_count(tab) == 132
}

test "a plan doesn't pass to another cooler when a removal is undone or redone" {
  set_time_limit(120s)
  tab = open_tab(roomy_with([]))
  tab.click("Remove hall B")
  for (button, repairs) in [("Undo", 154), ("Redo", 132)] {
    pick_by_key(tab, "B1")
    expect has_plan(tab)
    tab.click(button)
    expect not has_plan(tab) and repair_count(tab) == repairs
  }
}

test "a plan stays open when a load is undone" {
  tab = open_tab(roomy_with([]))
  pick_by_key(tab, "CH1")
  enter(tab, "Hall A load in kW", "1500")
  tab.click("Undo")
  expect loads(tab) == ["700", "600", "500", "400"]
  expect tab.texts(css(".permit h2")) == ["Repairing CH1"]
}

test "a plan comes back with its chiller, unless a hall has been removed meanwhile" {
  set_time_limit(120s)
  tab = open_tab(roomy_with([]))
  pick_by_key(tab, "CH3")
  tab.click("Remove a chiller")
  expect not has_plan(tab)
  tab.click("Add a chiller")
  expect tab.texts(css(".permit h2")) == ["Repairing CH3"]
  for label in ["Remove a chiller", "Remove hall D", "Add a chiller"] { tab.click(label) }
  expect not has_plan(tab)
}

test "a plan stays open when Undo brings back another plant with as many halls" {
  set_time_limit(120s)
  tab = open_tab(roomy_with([]))
  choose_example(tab, "Spares, but no way round")
  tab.click("Open it")
  pick_by_key(tab, "B1")
  tab.click("Undo")
  expect tab.texts(css(".permit :is(h2, .outcome)"))
    == ["Repairing B1", "Can be done while running"]
  expect repair_count(tab) == 154
}

test "a plan is put away if its tab hears of a hall's removal and an addition, but not if it misses both" {
  set_time_limit(120s)
  tab = open_tab(roomy_with([]))
  pick_by_key(tab, "B1")
  tab.click("Add a hall")
  is_heard = each(true, false)
  tab.hide()
  for hall_loads in [List<HallLoad>.filled(4, 300), List<HallLoad>.filled(5, 300)] {
    theirs = Design { ..roomy, hall_loads }
    if is_heard { hear_of_a_change(tab, theirs) } else { miss_a_change(tab, theirs) }
  }

  tab.show()
  tab.click("Ring")
  expect loads(tab) == List.filled(5, Text("300")) and has_plan(tab) == not is_heard
}

type Source = other_tab | missed_tab | undo | redo

test "another tab, Undo or Redo puts any plan away just when it changes the number of halls" {
  set_time_limit(300s)
  source = each(Source.all)
  tab = open_tab("/#ring_1_900_1_40_500.400.300_machines__end")
  for label in ["Add a hall", "Add a pump", "Remove hall A", "Remove a hall", "Branching"] {
    for tag in ["B1", "CH1"] {
      before = saved_plant(tab) else panic("a plant is saved")
      tab.click(label)
      after = saved_plant(tab) else panic("a plant is saved")
      if source == :redo { tab.click("Undo") }
      pick_by_key(tab, tag)
      halls = loads(tab).size
      match source {
        :other_tab => hear_of_a_change(tab, before)
        :missed_tab => {
          miss_a_change(tab, before)
          tab.click("Add a chiller")
        }
        :undo => tab.click("Undo")
        :redo => tab.click("Redo")
      }

      expect saved_plant(tab) == if source == :redo { after } else { before }
      expect (label, tag, has_plan(tab)) == (label, tag, loads(tab).size == halls)
      if has_plan(tab) { tab.click("Reopen the valves") }
      if source == :redo { tab.click("Undo") }
    }
  }
}

test "the only hall can't be removed" {
  tab = open_tab(roomy_with([]))
  for _ in 0..3 { tab.click("Remove hall A") }
  expect loads(tab) == ["400"] and tab.is_disabled("Remove hall A") and repair_count(tab) == 88
}

test "a hall isn't removed from under a job, and then the plan stays open" {
  set_time_limit(120s)
  job = each("B1", "C2", "ST-C1", "SP-D1")
  tab = open_tab(roomy_with(["CH1", job]))
  pick_by_key(tab, "P1")
  before = saved_text(tab)
  tab.click("Remove hall B")
  expect messages(tab) == ["Hand back {job} first."]
  expect saved_text(tab) == before and has_plan(tab)
}

test "removing a hall leaves alone the jobs that it doesn't touch" {
  tab = open_tab(roomy_with(["CH1", "A2", "SP-C1"]))
  tab.click("Remove hall B")
  expect copied_link(tab) == "ring_3_1200_3_50_700.500.400_double__CH1.A2.SP-C1_end"
}

test "a load that's half typed stays with its hall, or else is dropped" {
  set_time_limit(120s)
  tab = open_tab("/#ring_3_1200_3_50_500.500.500.500_double__end")
  tab.type("Hall B load in kW", "900")
  if each(true, false) {
    tab.click("Remove hall A")
    expect loads(tab) == ["900", "500", "500"]
  } else {
    open_tab("/").click("Remove hall B")
    tab.press("tab")
    expect loads(tab) == ["500", "500", "500"]
  }
}

test "a double click removes one hall" {
  set_time_limit(120s)
  tab = open_tab(roomy_with([]))
  tab.resize(1440, 900)
  tab.double_click("Remove hall B")
  expect loads(tab) == ["700", "500", "400"]
}

test "the keyboard keeps its place when the last hall's row goes" {
  tab = open_tab("/")
  tab.press_in("Remove hall D", "enter")
  expect loads(tab) == ["700", "600", "500"]
  expect tab.is_focused(css(".settings section:last-child"))
}

test "each hall's row fits a phone, with its button beside its load" {
  set_time_limit(120s)
  tab = open_tab("/#{write_link(Design { ..largest, hall_loads: List.filled(6, 50_000) })}")
  tab.resize(320, 800)
  expect not tab.overflows_horizontally(css("html"))
  (field, button) = (tab.bounding_box("Hall F load in kW"), tab.bounding_box("Remove hall F"))
  expect field.x + field.width <= button.x and button.x + button.width <= 320.0
  expect button.y < field.y + field.height and field.y < button.y + button.height
}
