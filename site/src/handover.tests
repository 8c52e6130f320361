import test_tabs { css, open_tab }
import ./steps { drawn, pick_by_key, roomy_with, saved_jobs, start }

with test_tabs

test "a repair that clashes with a job can't be started, and says why" {
  tab = open_tab(roomy_with([]))
  start(tab, "CH1")
  pick_by_key(tab, "V-CH1-1")
  expect tab.texts(css(".outcome, .handover p"))
    == ["Has to wait for CH1", "It can't be started while CH1 holds this valve shut."]
  expect tab.is_disabled("Start this job")
  pick_by_key(tab, "CH1")
  tab.click("Hand back")
  start(tab, "V-CH1-1")
  pick_by_key(tab, "CH1")
  expect tab.texts(css(".outcome, .handover p")) == [
    "Has to wait for V-CH1-1",
    "It can't be started, since it closes V-CH1-1, which is being repaired.",
  ]

  expect tab.is_disabled("Start this job") and saved_jobs(tab) == ["V-CH1-1"]
}

test "handing back a job leaves shut the valves that others hold" {
  tab = open_tab(roomy_with([]))
  for tag in ["CH2", "PT-CH2"] { start(tab, tag) }
  pick_by_key(tab, "CH2")
  expect tab.texts(css(".handover p"))
    == ["Handing it back opens V-CH2-2.", "V-CH2-1 stays shut for PT-CH2."]
  tab.click("Hand back")
  expect drawn(tab, ":is(.closed, .held)") == ["V-CH2-1", "V-CH2-3", "V-CH2-4"]
  pick_by_key(tab, "PT-CH2")
  expect tab.texts(css(".handover p")) == ["Handing it back opens V-CH2-1, V-CH2-3 and V-CH2-4."]
  tab.click("Hand back")
  expect saved_jobs(tab) == [] and tab.is_visible("All valves open")
}

test "a job inside the same valves as others opens none" {
  tab = open_tab("/#ring_3_1200_3_50_700.600.500.400_double_V-CH1-1_CH1.PT-CH1.ST-CH1_end")
  pick_by_key(tab, "CH1")
  expect tab.texts(css(".handover p")) == [
    "Handing it back opens no valves.",
    "V-CH1-2 stays shut for PT-CH1 and ST-CH1.",
    "V-CH1-3 stays shut for PT-CH1.",
    "V-CH1-4 stays shut for PT-CH1.",
  ]
}

test "a job that would leave halls short asks first, and Undo takes back just that job" {
  set_time_limit(120s)
  tab = open_tab(roomy_with([]))
  tab.click("Add a chiller")
  for tag in ["CH2", "CH1"] { start(tab, tag) }
  expect saved_jobs(tab) == ["CH2", "CH1"]
  start(tab, "CH3")
  expect tab.texts(css("dialog :is(h2, p)"))
    == ["Start CH3 anyway?", "That would leave halls B, C and D short, by 1,000 kW in all."]
  if each(true, false) { tab.click("Cancel") } else { tab.press("escape") }
  expect saved_jobs(tab) == ["CH2", "CH1"] and tab.is_visible("Has to wait for CH2 or CH1")
  for label in ["Start this job", "Start it"] { tab.click(label) }
  expect saved_jobs(tab) == ["CH2", "CH1", "CH3"] and tab.is_visible("Under way")
  expect tab.texts(css(".room .reading")) == ["700 kW", "gets 83%", "gets 0%", "gets 0%"]
  tab.click("Undo")
  expect saved_jobs(tab) == ["CH2", "CH1"]
}

test "a job in a plant with no valves drains all of it, and adds three entries to the key" {
  set_time_limit(120s)
  tab = open_tab("/#ring_3_1200_3_50_700.600.500.400_bare__end")
  key = tab.texts(css(".key li"))
  expect key.size == 4
  start(tab, "P1")
  expect tab.texts(css("dialog p"))
    == ["That would leave halls A, B, C and D short, by 2,200 kW in all."]
  tab.click("Start it")
  expect tab.texts(css(".work li small")) == ["The whole plant is drained."]
  expect tab.texts(css(".handover p")) == ["Handing it back opens no valves."]
  expect tab.texts(css(".key li")) == key + ["Held shut", "Out for a job", "Has to wait"]
}

test "a double click doesn't go on to press the button that takes the first one's place" {
  set_time_limit(120s)
  tab = open_tab(roomy_with([]))
  tab.resize(1440, 900)
  pick_by_key(tab, "CH1")
  tab.double_click("Start this job")
  expect saved_jobs(tab) == ["CH1"]
  tab.double_click("Hand back")
  expect saved_jobs(tab) == []
}
