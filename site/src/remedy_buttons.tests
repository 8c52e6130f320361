import test_tabs { BrowserTab, css, open_tab }
import ./samples { roomy_link }
import ./steps {
  copied_link, drawn, equipment, messages, pick, pick_by_key, roomy_with, saved_text, toggle_valve,
  verdict,
}

with test_tabs

test "following the advice allows the repair" {
  tab = open_tab("/")
  pick(tab, "V-CH2-6")
  expect tab.texts(css(".advice p")) == ["To allow it, fit V-CH1-5 (Supply valve south of CH1)."]
  tab.click("Do that")
  expect tab.is_visible("Can be done while running") and not tab.is_visible("Do that")
  expect verdict(tab).contains(" 15 of 127 ")
}

test "following the advice leaves possible every repair that was" {
  set_time_limit(120s)
  tab = open_tab("/#branching_3_1200_3_50_700.600.500_machines_V-C1-4.V-C1-6_end")
  possible = drawn(tab, ".piece:not(.blocked)")
  expect possible.size == 18 and verdict(tab).contains(" 65 of 83 ")
  pick(tab, "ST-C1")
  tab.click("Do that")
  still_possible = drawn(tab, ".piece:not(.blocked)")
  expect possible.filter(tag => not still_possible.has(tag)) == []
  expect still_possible.has("ST-C1")
  expect equipment(tab) == "3 chillers, 3 pumps, 3 halls"
}

test "the advice buys a spare only of the kind of machine that the repair takes out" {
  set_time_limit(120s)
  (plant, tag, remedy) = each(
    ("ring_1_1200_3_50", "P2", "add 1 chiller"),
    ("ring_1_1200_3_50", "CH1", "add 2 chillers"),
    ("ring_3_1200_1_50", "CH2", "add 1 pump"),
    ("ring_6_300_3_50", "P2", "use 367 kW chillers"),
    ("ring_6_300_3_50", "CH1", "use 440 kW chillers"),
  )

  tab = open_tab("/#{plant}_700.600.500.400_double__end")
  pick(tab, tag)
  expect tab.texts(css(".advice p")) == ["To allow it, {remedy}."]
  tab.click("Do that")
  expect tab.is_visible("Can be done while running")
}

test "the advice makes the pumps larger when six are too few" {
  set_time_limit(120s)
  tab = open_tab("/#ring_3_1200_6_10_700.600.500.400_double__end")
  pick(tab, "P1")
  expect tab.texts(css(".meters .number"))
    == ["700 of 700 kW", "550 of 600 kW", "0 of 500 kW", "0 of 400 kW"]
  expect tab.texts(css(".advice p")) == ["To allow it, use 18 L/s pumps."]
  tab.click("Do that")
  expect verdict(tab) == "Maintainable: All 187 repairs can be done while running."
}

test "a chiller that's added has the pattern's valves, and needn't be repairable itself" {
  tab = open_tab("/#ring_1_1200_3_50_700.600.500.400_double__end")
  pick(tab, "P2")
  tab.click("Do that")
  expect verdict(tab) == "Not maintainable: 18 of 143 repairs can't be done while running."
}

fn toggle_valves(tab: BrowserTab, tags: [Text]) {
  tab.click("Fit valves")
  for tag in tags { toggle_valve(tab, tag) }
  tab.click("Try a repair")
}

fn valves_to_close(tab: BrowserTab, tag: Str) -> List<Text> {
  pick_by_key(tab, tag)
  tab.texts(css(".to-close code")).sorted()
}

test "a chiller has the pattern's valves if a remedy adds it, and its old ones if the button does" {
  set_time_limit(120s)
  tab = open_tab(roomy_with([]))
  toggle_valves(tab, ["V-CH3-1", "V-CH3-2"])
  tab.click("Remove a chiller")
  pick_by_key(tab, "CH1")
  expect tab.texts(css(".advice p")) == ["To allow it, add 1 chiller."]
  tab.click("Do that")
  expect verdict(tab) == "Maintainable: All 154 repairs can be done while running."
  expect valves_to_close(tab, "CH3") == ["V-CH3-1", "V-CH3-2"] and tab.value("Valves") == "double"
  expect copied_link(tab) == roomy_link
  for label in ["Undo", "Fix them all"] { tab.click(label) }
  expect messages(tab).has("The fix was to add 1 chiller.") and copied_link(tab) == roomy_link
  for label in ["Reopen the valves", "Undo", "Add a chiller"] { tab.click(label) }
  expect verdict(tab).contains(" 152 repairs")
  expect valves_to_close(tab, "CH3") == ["V-CH3-3", "V-CH3-4", "V-CH3-5", "V-CH3-6"]
}

test "a chiller that the advice doesn't add still comes back with the valves that it had" {
  set_time_limit(120s)
  tab = open_tab(roomy_with([]))
  tab.click("Add a chiller")
  toggle_valves(tab, ["V-CH4-1"])
  for _ in 0..2 { tab.click("Remove a chiller") }
  pick_by_key(tab, "CH1")
  expect tab.texts(css(".advice p")) == ["To allow it, add 1 chiller."]
  tab.click("Do that")
  expect verdict(tab).contains(" 154 repairs") and tab.value("Valves") == "double"
  tab.click("Add a chiller")
  expect verdict(tab) == "Maintainable: All 164 repairs can be done while running."
  expect valves_to_close(tab, "CH4") == ["V-CH4-2", "V-CH4-3", "V-CH4-4"]
}

test "the advice doesn't bring back valves that were once fitted by hand" {
  set_time_limit(120s)
  by_hand: List<Text> = ["V-CH3-3", "V-CH3-4", "V-CH3-5", "V-CH3-6"]
  tab = open_tab(roomy_with([]))
  tab.type("Valves", "At machines only")
  toggle_valves(tab, by_hand)
  tab.click("Remove a chiller")
  pick_by_key(tab, "CH1")
  expect tab.texts(css(".advice p")) == ["To allow it, add 1 chiller."]
  tab.click("Do that")
  expect drawn(tab, ".piece").filter(tag => by_hand.has(tag)) == []
  expect verdict(tab) == "Not maintainable: 84 of 98 repairs can't be done while running."
}

test "rings have the pattern's valves if the advice adds them, and their old ones if Ring does" {
  set_time_limit(120s)
  by_hand: List<Text> = ["V-C2-4", "V-C2-6", "V-D2-3", "V-D2-5"]
  tab = open_tab(roomy_with([]))
  toggle_valves(tab, by_hand)
  tab.click("Branching")
  pick_by_key(tab, "ST-A1")
  expect tab.texts(css(".advice p")) == ["To allow it, close the mains into rings."]
  tab.click("Do that")
  expect verdict(tab) == "Maintainable: All 154 repairs can be done while running."
  for label in ["Undo", "Ring"] { tab.click(label) }
  expect drawn(tab, ".piece").filter(tag => by_hand.has(tag)) == []
  expect verdict(tab).contains(" 150 repairs")
}

test "the fix for every blocked repair is one step of Undo, and says what it did" {
  tab = open_tab("/")
  tab.click("Branching")
  tab.click("Remove a pump")
  before = verdict(tab)
  tab.click("Fix them all")
  expect tab.is_visible(
    "The fix was to close the mains into rings, add 1 pump and fit 16 extra valves."
  )
  expect verdict(tab) == "Maintainable: All 142 repairs can be done while running."
  tab.click("Undo")
  expect verdict(tab) == before
}

test "unneeded valves can be taken out, and a second try finds none" {
  tab = open_tab("/")
  tab.type("Valves", "Two between tees")
  tab.click("Take out unneeded valves")
  left = tab.count(css(".drawing .valve"))
  expect left < 84 and tab.is_visible("Took out {84 - left} of the 84 valves.")
  expect verdict(tab) == "Maintainable: All {70 + left} repairs can be done while running."
  tab.click("Take out unneeded valves")
  expect tab.is_visible("It needs every valve on its mains.")
}

test "taking out unneeded valves leaves each machine its own" {
  set_time_limit(120s)
  tab = open_tab("/")
  tab.click("Fix them all")
  tab.click("Take out unneeded valves")
  valves = drawn(tab, ".piece").filter(tag => tag.starts_with("V-"))
  expect valves.count(tag => tag.ends_with("-1") or tag.ends_with("-2")) == 28
  expect valves.size < 72 and verdict(tab).starts_with("Maintainable")
  pick(tab, "CH2")
  expect tab.texts(css(".to-close code")) == ["V-CH2-1", "V-CH2-2"]
  tab.click("Take out unneeded valves")
  expect tab.is_visible("It needs every valve on its mains.")
}

test "a double click on the fix doesn't go on to press the button that takes its place" {
  tab = open_tab("/")
  tab.resize(1440, 900)
  tab.double_click("Fix them all")
  expect tab.count(css(".drawing .valve")) == 56 + 16
}

test "a remedy that would disturb a job is refused whole" {
  set_time_limit(120s)
  first_plant = "/#ring_3_1200_3_50_700.600.500.400_single__P1.PT-CH2_end"
  (link, button, job) = each(
    (Text(first_plant), "Fix them all", "PT-CH2"),
    (Text(first_plant), "Do that", "PT-CH2"),
    (roomy_with(["PT-CH2", "SP-A2"]), "Take out unneeded valves", "SP-A2"),
  )

  tab = open_tab(link)
  saved = saved_text(tab)
  pick(tab, "V-CH1-4")
  tab.click(button)
  expect messages(tab) == ["Hand back {job} first."] and saved_text(tab) == saved
}
