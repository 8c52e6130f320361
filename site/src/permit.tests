import test_tabs { css, open_tab }
import ./steps { drawn, enter, has_plan, pick, piece, roomy_with }

with test_tabs

test "isolating a chiller closes its two valves, and starts the spare" {
  tab = open_tab("/")
  expect tab.texts(css(".duty")) == ["100%", "84%", "standby", "100%", "76%", "standby"]
  pick(tab, "CH1")
  expect tab.is_visible("Can be done while running")
  expect tab.texts(css(".to-close span")) == ["CH1 inlet valve", "CH1 outlet valve"]
  expect drawn(tab, ".closed") == ["V-CH1-1", "V-CH1-2"]
  expect drawn(tab, ".lost") == ["CH1"]
  expect tab.texts(css(".duty")) == ["isolated", "100%", "84%", "100%", "76%", "standby"]
}

test "the plan and the drawing agree about a repair that leaves halls short" {
  tab = open_tab("/")
  pick(tab, "V-CH2-6")
  expect tab.is_visible("Supply valve north of CH2")
    and tab.is_visible("Can't be done while running")
  closed: List<Text> = ["V-CH1-2", "V-CH2-2", "V-CH3-6", "V-CH1-6"]
  expect tab.texts(css(".to-close code")) == closed
  expect drawn(tab, ".closed") == closed.sorted()
  expect tab.texts(css(".lock text")) == ["1", "2", "3", "4"]
  expect tab.texts(css(".also-lost li")) == ["ST-CH1", "ST-CH2", "SP-CH3", "SP-CH2"]
  expect drawn(tab, ".lost") == ["SP-CH2", "SP-CH3", "ST-CH1", "ST-CH2", "V-CH2-6"]
  expect tab.texts(css(".left-idle li")) == ["CH1", "CH2"]
  expect tab.texts(css(".meters .number"))
    == ["700 of 700 kW", "500 of 600 kW", "0 of 500 kW", "0 of 400 kW"]
  expect tab.texts(css(".meters .short b")) == ["Hall B", "Hall C", "Hall D"]
  expect tab.texts(css(".room.short .heading")) == ["Hall B", "Hall C", "Hall D"]
  expect tab.texts(css(".room .reading")) == ["700 kW", "gets 83%", "gets 0%", "gets 0%"]
  expect tab.texts(css(".total text"))
    == ["Repairing V-CH2-6", "1,200 kW", "delivered, of 2,200 needed"]
}

test "the drawing marks the blocked repairs, and a button goes round them all" {
  tab = open_tab("/")
  marked = drawn(tab, ".blocked")
  var visited = List<Text>()
  for _ in 0..17 {
    tab.click(css(".verdict .primary"))
    visited.append(drawn(tab, ".selected"))
  }

  expect marked.size == 16 and visited[..16].sorted() == marked and visited[16] == visited[0]
}

test "the verdict's button offers the next blocked repair only while one is open" {
  tab = open_tab("/")
  tab.click("Show me one")
  expect tab.texts(css(".permit h2")) == ["Repairing V-P3-6"]
  tab.click("Show the next")
  expect tab.texts(css(".permit h2")) == ["Repairing V-P2-6"]
  pick(tab, "CH1")
  expect tab.texts(css(".verdict .primary")) == ["Show me one"]
}

test "with no valves, the whole plant has to be drained" {
  tab = open_tab("/")
  tab.type("Valves", "No valves")
  pick(tab, "P1")
  expect tab.is_visible("No valves can shut this off, so the whole plant has to be drained.")
  expect drawn(tab, ".lost").size == 70
}

test "a plan follows the design, and goes when its part does" {
  tab = open_tab("/")
  pick(tab, "CH3")
  enter(tab, "Chiller size in kW", "1099")
  expect tab.texts(css(".meters .short .number")) == ["398 of 400 kW"]
  tab.click("Remove a chiller")
  expect not has_plan(tab) and drawn(tab, ".lost").is_empty()
}

test "picking a part again reopens its valves, as the plan's button does" {
  tab = open_tab("/")
  pick(tab, "P2")
  expect tab.is_visible("Repairing P2")
  if each(true, false) { pick(tab, "P2") } else { tab.click("Reopen the valves") }
  expect not tab.is_visible("Repairing P2") and drawn(tab, ".closed").is_empty()
}

test "the water in the drawing turns round when its usual way is shut" {
  tab = open_tab("/")

  // This is the supply pipe that runs north from CH2 to CH1.
  pipe = css(".supply .current[d='M444 334L444 250']")
  expect tab.attribute(pipe, "class") == "current"
  pick(tab, "V-A1-1")
  expect tab.attribute(pipe, "class") == "current backward"
}

test "valves, their numbers and the halls' meters are drawn where the plan says" {
  tab = open_tab("/")

  // CH1 is at (346, 250), and the supply tees of CH1 and CH2 are at (444, 250) and (444, 334).
  expect tab.attribute(css(".current[d='M346 250L270 250']"), "class") == "current backward"
  expect tab.attribute(css(".current[d='M346 250L422 250']"), "class") == "current"
  pick(tab, "V-CH2-6")
  expect tab.attribute(piece("V-CH2-6"), "transform") == "translate(444 312)"
  expect tab.attribute(piece("V-CH1-2"), "transform") == "translate(422 250)"
  expect tab.attribute(css(".lock", text: "1"), "transform") == "translate(418 231)"
  for row, percent in [100, 83, 0, 0] {
    expect tab.attribute(css(".meters li:nth-child({row + 1}) .meter span"), "style")
      == "width: {percent}%;"
  }
}

test "a plan is judged with the jobs out too, and one that only has to wait gets no advice" {
  tab = open_tab(roomy_with(["CH1"]))
  pick(tab, "P1")
  expect tab.texts(css(".outcome")) == ["Can be done while running"]
  pick(tab, "CH2")
  expect tab.texts(css(".outcome")) == ["Has to wait for CH1"] and tab.count(css(".advice")) == 0
  expect tab.texts(css(".meters .number"))
    == ["700 of 700 kW", "500 of 600 kW", "0 of 500 kW", "0 of 400 kW"]
  expect tab.texts(css(".duty")) == ["isolated", "isolated", "100%", "96%", "standby", "standby"]
  pick(tab, "CH1")
  expect tab.texts(css(".outcome")) == ["Under way"] and tab.is_visible("Holds 2 valves shut")
}

test "a waiting plan names each job whose handing back alone would allow it" {
  set_time_limit(120s)
  (plant, jobs, tag, outcome, gets) = each(
    ("3", "CH1", "V-CH1-1", "Has to wait for CH1", "700 600 500 400"),
    ("3", "CH2.PT-CH2", "CH1", "Has to wait for more than one job", "700 500 0 0"),
    ("4", "CH2.CH1", "CH3", "Has to wait for CH2 or CH1", "700 500 0 0"),
    ("5", "CH2.CH5.CH1", "CH3", "Has to wait for CH2, CH5 or CH1", "700 500 0 0"),
    ("3", "SP-A2", "SP-C2", "Has to wait for SP-A2", "700 600 0 400"),
    ("3", "PP-P2.PP-CH2.SP-CH2", "SP-C2", "Can be done while running", "700 600 500 400"),
  )

  tab = open_tab("/#ring_{plant}_1200_3_50_700.600.500.400_double__{jobs}_end")
  pick(tab, tag)
  expect tab.texts(css(".outcome")) == [outcome]
  expect tab.texts(css(".meters .number")).map(text => text.cut(' ').0).join(" ") == gets
}

test "a repair that's blocked anyway gets the advice that it would with no jobs" {
  tab = open_tab("/#ring_3_1200_3_50_700.600.500.400_single__CH3_end")
  pick(tab, "V-CH2-6")
  expect tab.texts(css(".advice p")) == ["To allow it, fit V-CH1-5 (Supply valve south of CH1)."]
  tab.click("Do that")
  expect tab.texts(css(".outcome")) == ["Has to wait for CH3"]
}

test "a plan marks the valves that are already shut" {
  tab = open_tab(roomy_with(["CH2"]))
  pick(tab, "PT-CH2")
  expect tab.texts(css(".to-close code")) == ["V-CH2-1", "V-CH2-3", "V-CH2-4"]
  expect tab.texts(css(".to-close li", showing: "Already shut"))
    == ["V-CH2-1 CH2 inlet valve Already shut"]
}
