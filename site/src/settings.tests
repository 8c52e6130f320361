import test_tabs { css, open_tab }
import ./steps { enter, equipment, messages, roomy_with, saved_text, start, toggle_valve, verdict }

with test_tabs

const chiller_rule = "Chiller size has to be a whole number from 1 to 99,999 kW."

test "a second valve between tees makes the first plant maintainable, but only as a ring" {
  tab = open_tab("/")

  // It has 70 parts and 56 valves, of which 16 are between a machine and its spare.
  expect verdict(tab) == "Not maintainable: 16 of 126 repairs can't be done while running."
  tab.type("Valves", "Two between tees")
  expect verdict(tab) == "Maintainable: All 154 repairs can be done while running."
  tab.click("Branching")
  expect verdict(tab).starts_with("Not maintainable")
  expect tab.count(css(".drawing .valve")) == 78
}

test "the spares follow the sizes and the loads" {
  tab = open_tab("/")
  expect tab.texts(css(".settings .badge")) == ["1 spare", "1 spare"]
  enter(tab, "Hall C load in kW", "701")
  expect tab.is_visible("2,401 kW in all")
  expect tab.texts(css(".settings .badge")) == ["No spare", "1 spare"]
  enter(tab, "Pump size in L/s", "20")
  enter(tab, "Chiller size in kW", "2500")
  expect tab.texts(css(".settings .badge")) == ["2 spares", "2 too few"]
  expect tab.is_visible("Each moves 500 kW, at a 6 °C rise.")
}

test "while there are jobs, the spares are said to be the design's, and a new size goes through" {
  set_time_limit(120s)
  tab = open_tab(roomy_with([]))
  start(tab, "CH1")
  expect tab.texts(css(".settings .badge")) == ["Design: 1 spare", "Design: 1 spare"]
  enter(tab, "Chiller size in kW", "500")
  expect tab.texts(css(".settings .badge")) == ["Design: 2 too few", "Design: 1 spare"]
  enter(tab, "Chiller size in kW", "1000")
  expect tab.texts(css(".settings .badge")) == ["Design: No spare", "Design: 1 spare"]
  expect tab.texts(css(".caption text")).has("3 × 1,000 kW") and messages(tab) == []
  tab.click("Hand back")
  expect tab.texts(css(".settings .badge")) == ["No spare", "1 spare"]
}

test "machines and halls are redrawn as they're added and removed, within their limits" {
  tab = open_tab("/")
  for _ in 0..3 { tab.click("Add a chiller") }
  for _ in 0..2 { tab.click("Remove a pump") }
  for _ in 0..3 { tab.click("Remove a hall") }
  expect tab.texts(css(".drawing .tag")).join(" ") == "CH1 CH2 CH3 CH4 CH5 CH6 P1 A1 A2"
  for label in ["Add a chiller", "Remove a pump", "Remove a hall"] { expect tab.is_disabled(label) }
  tab.click("Add a hall")
  expect tab.value("Hall B load in kW") == "700"
}

test "a size that makes no sense leaves the plant as it was" {
  tab = open_tab("/")
  for typed in ["", "0", "-5", "big", "100000"] {
    enter(tab, "Chiller size in kW", typed)
    expect tab.texts(css(".caption text")).has("3 × 1,200 kW")
    tab.press("tab")
    expect tab.value("Chiller size in kW") == "1200"
  }

  expect messages(tab) == List.filled(5, Text(chiller_rule))
}

test "a mistyped size or load is told what it has to be" {
  set_time_limit(120s)
  (field, typed, kept, message) = each(
    ("Chiller size in kW", "1500.5", "1200", chiller_rule),
    ("Chiller size in kW", "abc", "1200", chiller_rule),
    ("Chiller size in kW", "0", "1200", chiller_rule),
    ("Chiller size in kW", "100000", "1200", chiller_rule),
    ("Chiller size in kW", "", "1200", chiller_rule),
    (
      "Hall B load in kW",
      "12.5",
      "600",
      "Hall B load has to be a whole number from 1 to 50,000 kW.",
    ),
  )

  tab = open_tab("/")
  enter(tab, field, typed)
  tab.press("tab")
  expect messages(tab) == [message]
  expect tab.value(field) == kept and tab.is_disabled("Undo")
}

test "a click that leaves a mistyped size brings one message, and still presses its button" {
  tab = open_tab("/")
  tab.resize(1440, 900)
  tab.type("Chiller size in kW", "1500.5")
  tab.click("Add a pump")
  expect messages(tab) == [chiller_rule] and tab.value("Chiller size in kW") == "1200"
  expect equipment(tab) == "3 chillers, 4 pumps, 4 halls"
}

test "a size can be typed with its comma" {
  tab = open_tab("/")
  enter(tab, "Chiller size in kW", "1,500")
  expect tab.texts(css(".caption text")).has("3 × 1,500 kW") and messages(tab) == []
}

// The ways to type a number, and whether each is a whole number.
fn spellings(number: Int) -> List<(Text, Bool)> {
  whole: List<Text> = ["{number}", number.with_commas(), " {number} "]
  others: List<Text> = ["{number}.5", "{number},5", "{number} kW", "{number}e1", "", " ", "many"]
  whole.map(text => (text, true)) + others.map(text => (text, false))
}

test "each field takes a whole number in its range, and answers all else with its one rule" {
  set_time_limit(300s)
  tab = open_tab("/#ring_1_900_1_40_500.400_bare__end")
  fields = [
    ("Chiller size", "kW", 99_999),
    ("Pump size", "L/s", 9_999),
    ("Hall A load", "kW", 50_000),
    ("Hall B load", "kW", 50_000),
  ]

  expect tab.count(css(".settings input")) == fields.size
  (label, unit, most) = fields[each(0..fields.size)]
  field = css("input[aria-label='{label} in {unit}']")
  rule = "{label} has to be a whole number from 1 to {most.with_commas()} {unit}."
  enter(tab, field, "77")
  saved = saved_text(tab)
  for number in [-1, 0, 1, most, most + 1, Int.max_value()] {
    for (typed, is_whole) in spellings(number) {
      tab.type(field, typed)
      tab.press(if number % 2 == 0 { "enter" } else { "tab" })
      tab.focus(css(".settings select"))
      if is_whole and 1 <= number <= most {
        expect (typed, messages(tab)) == (typed, [])
        tab.reload()
        expect tab.value(field) == "{number}"
        enter(tab, field, "77")
      } else {
        expect (typed, messages(tab)) == (typed, [rule])
        expect tab.value(field) == "77" and saved_text(tab) == saved
        tab.click(css(".toast button"))
      }
    }
  }
}

test "a change that would disturb a job leaves the plant and its controls as they were" {
  set_time_limit(120s)
  tab = open_tab(roomy_with(["CH3"]))
  for label in ["Add a pump", "Undo", "Fit valves"] { tab.click(label) }
  saved = saved_text(tab)
  tab.click("Remove a chiller")
  toggle_valve(tab, "V-CH3-1")
  tab.type("Valves", "No valves")
  expect messages(tab) == List.filled(3, Text("Hand back CH3 first."))
  expect saved_text(tab) == saved and tab.is_enabled("Redo")
  expect equipment(tab) == "3 chillers, 3 pumps, 4 halls" and tab.value("Valves") == "double"
  expect tab.is_checked(css(".socket[aria-label^='Fit V-CH3-1']"))
}
