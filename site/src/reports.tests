import test_tabs { BrowserTab, css, open_tab }
import ./link { write_link }
import ./readback { blocked_rows, expect_page_shows, schedule_rows }
import ./samples { Sketch }
import ./steps { drawn, pick_by_key, piece, roomy_with, toggle_valve }
import ./survey { Survey }

with test_tabs

fn open_schedule(tab: BrowserTab) { tab.click(css("[role=tab]", showing: "Equipment schedule")) }

fn on_every_page(tab: BrowserTab, selector: Str) -> List<Text> {
  var texts = tab.texts(css(".reports tbody {selector}"))
  while tab.count("Next page") == 1 and tab.is_enabled("Next page") {
    tab.click("Next page")
    texts.append(tab.texts(css(".reports tbody {selector}")))
  }

  texts
}

fn tags_on_every_page(tab: BrowserTab) -> List<Text> { on_every_page(tab, "button").sorted() }

test "the drawing, the plan, the tables and the download agree, for plants of many shapes" {
  set_time_limit(120s)
  sketch = Sketch.numbered(each(0..12))
  survey = Survey(sketch.design())
  picked = survey.entries[sketch.seed % survey.entries.size]
  tab = open_tab("/#{write_link(survey.design)}")
  tab.press_in(piece(picked.tag), "enter")
  expect_page_shows(tab, survey, picked.item)
  expect on_every_page(tab, "tr") == blocked_rows(survey)
  open_schedule(tab)
  rows = on_every_page(tab, "tr")
  expect rows == schedule_rows(survey)
  expect rows.size == tab.count(css(".drawing .piece"))
  expect rows.filter(row => tab.count(piece(row.cut(' ').0)) != 1).is_empty()
  tab.click("Download all as CSV")
  expect tab.downloads()[0].text() == to_csv(survey.entries)
}

test "everything that's drawn is in the schedule exactly once" {
  set_time_limit(120s)
  tab = open_tab("/")
  tab.click(each("Ring", "Branching"))
  tab.click("Fit valves")
  for tag in ["V-CH1-5", "V-P2-1", "V-D1-3"] { toggle_valve(tab, tag) }
  tab.click("Remove a hall")
  open_schedule(tab)
  listed = tags_on_every_page(tab)
  expect listed == drawn(tab, ".piece") and Set.of(listed).size == listed.size
  expect listed.count(tag => tag.starts_with("V-")) == tab.count(css(".drawing .valve"))
  expect listed.has("V-CH1-5") and not listed.has("V-P2-1") and not listed.has("V-D1-3")
}

test "the blocked repairs are those marked on the drawing, with the worst first" {
  tab = open_tab("/")
  expect tab.texts(css("[role=tab]"))
    == ["Can't be done while running (16)", "Equipment schedule (126)"]
  expect tags_on_every_page(tab) == drawn(tab, ".blocked")
  rows = tab.texts(css(".reports tbody tr"))
  expect rows[0]
    == "V-CH1-4 Valve Pumped valve south of CH1 V-CH1-1, V-CH2-1, V-P1-6, V-CH2-4 B, C, D 1,000 kW"
  expect rows[15].ends_with(" D 400 kW")
  tab.click("Show V-CH1-4")
  expect drawn(tab, ".selected") == ["V-CH1-4"]
  tab.type("Valves", "Two between tees")
  expect tab.has_text(css(".reports"), "Nothing needs a shutdown.")
}

test "a search for a valve finds its own line, and the download still has them all" {
  tab = open_tab("/")
  open_schedule(tab)
  expect tab.texts(css(".reports tbody tr"))[0]
    == "CH1 Chiller Chiller 1 1,200 kW V-CH1-1, V-CH1-2 Yes"
  tab.type("Search", "V-A1-4")
  expect tab.texts(css(".reports tbody :is(button, .status)")) == ["V-A1-4", "No"]
  tab.click("Download all as CSV")
  text = tab.downloads()[0].text().replace("\"", "")
  expect text.lines().size == 1 + 126
  expect text.lines()[4] == "P1,Pump,Pump 1,50 L/s,V-P1-1, V-P1-2,Yes,,0"
}

test "the download of the blocked repairs has only those" {
  tab = open_tab("/")
  tab.click("Download all as CSV")
  text = tab.downloads()[0].text().replace("\"", "")
  expect text.lines().size == 1 + 16
  expect text.lines()[1]
    == "V-P3-6,Valve,Pumped valve north of P3,,V-P2-2, V-P3-2, V-P2-6, V-CH3-4,No,B, C, D,950"
}

test "each download is named for its table" {
  tab = open_tab("/")
  tab.click("Download all as CSV")
  open_schedule(tab)
  tab.click("Download all as CSV")
  expect tab.downloads().map(file => file.name)
    == ["cooling-plant-blocked.csv", "cooling-plant-schedule.csv"]
}

test "a printed schedule has each of the valves in the drawing above it" {
  set_time_limit(120s)
  tab = open_tab("/")
  open_schedule(tab)
  tab.set_printing(true)
  expect tab.texts(css(".reports tbody button")).count(tag => tag.starts_with("V-")) == 56
}

type Narrowing = next_page | search

test "paper has every line of the open table, and the screen then goes back to how it was" {
  set_time_limit(120s)
  survey = Survey(Sketch.numbered(each(1, 4, 11)).design())
  is_schedule = each(true, false)
  tab = open_tab("/#{write_link(survey.design)}")
  if is_schedule { open_schedule(tab) }
  match each(Narrowing.all) {
    :next_page => tab.click("Next page")
    :search => tab.type("Search", "CH1")
  }

  rows = css(".reports tbody tr")
  on_screen = tab.texts(rows)
  tab.set_printing(true)
  expect tab.texts(rows) == if is_schedule { schedule_rows(survey) } else { blocked_rows(survey) }
  tab.set_printing(false)
  expect tab.texts(rows) == on_screen
}

test "while there are jobs, the schedule and its download have a last column for now" {
  set_time_limit(120s)
  (pattern, tally) = each(("double", [133, 20, 0, 1]), ("single", [91, 18, 16, 1]))
  plant = "/#ring_3_1200_3_50_700.600.500.400_{pattern}_"
  (tab, idle) = (open_tab("{plant}_CH1_end"), open_tab("{plant}_end", browser: "other"))
  for shown in [tab, idle] {
    open_schedule(shown)
    shown.click("Download all as CSV")
  }

  expect tab.texts(css(".reports th")) == idle.texts(css(".reports th")) + ["Now"]
  answers = on_every_page(tab, "td:last-child")
  expect answers[..4] == ["Under way", "Wait", "Wait", "Yes"]
  for index, word in ["Yes", "Wait", "No", "Under way"] {
    expect answers.count(answer => answer == word) == tally[index]
  }

  (text, idle_text) = (tab.downloads()[0].text(), idle.downloads()[0].text())
  (lines, idle_lines) = (text.lines(), idle_text.lines())
  expect lines.size == idle_lines.size
  for index, last in [Text("Now")] + answers {
    expect lines[index].replace("\"", "") == "{idle_lines[index].replace("\"", "")},{last}"
  }
}

test "the blocked repairs and their download take no notice of jobs" {
  tab = open_tab("/")
  rows = tab.texts(css(".reports tr"))
  tab.click("Download all as CSV")
  tab.visit("/#ring_3_1200_3_50_700.600.500.400_single__CH1.V-A1-4_end")
  tab.click("Download all as CSV")
  expect tab.texts(css(".reports tr")) == rows and tab.is_visible("Work under way")
  expect tab.downloads()[1].text() == tab.downloads()[0].text()
}

test "the Now column goes with the last job, even if the schedule is sorted by it" {
  tab = open_tab(roomy_with(["P2"]))
  open_schedule(tab)
  for _ in 0..2 { tab.click("Now") }
  expect tab.texts(css(".reports tbody button"))[0] == "P2"
  pick_by_key(tab, "P2")
  tab.click("Hand back")
  expect not tab.texts(css(".reports th")).has("Now")
  expect tab.texts(css(".reports tbody button"))[0] == "CH1"
  tab.click("Undo")
  expect tab.texts(css(".reports th")).last() == "Now"
}
