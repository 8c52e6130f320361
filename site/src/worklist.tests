import test_tabs { BrowserTab, css, open_tab }
import ./steps {
  choose_example, copied_link, enter, equipment, has_plan, listed_jobs, roomy_with, start, verdict,
}

with test_tabs

fn summary(tab: BrowserTab) -> List<Text> { tab.texts(css(".work > p")) }

test "a job leaves the verdict as it was, and a line under it counts the repairs that wait" {
  (address, before, line) = each(
    (roomy_with([]), "Maintainable: All 154", "20 of the other 153"),
    (Text("/"), "Not maintainable: 16 of 126", "18 of the other 125"),
  )

  tab = open_tab(address)
  expect not tab.is_visible("Work under way")
  start(tab, "CH1")
  expect verdict(tab).starts_with(before)
  expect summary(tab) == ["With 1 job under way, {line} repairs have to wait."]
}

test "picking a job in the list shows its plan, and Escape leaves the jobs alone" {
  tab = open_tab(roomy_with(["P1", "CH1"]))
  for _ in 0..2 {
    tab.click(css(".work button", showing: "Chiller 1"))
    expect tab.texts(css(".permit :is(h2, .outcome)")) == ["Repairing CH1", "Under way"]
  }

  if each(true, false) { tab.press("escape") } else { tab.click("Close the plan") }
  expect not has_plan(tab) and listed_jobs(tab) == ["P1", "CH1"]
}

test "a warning names the halls that the jobs leave short, even after a change of design" {
  tab = open_tab(roomy_with(["CH3"]))
  tab.click("Add a pump")
  expect equipment(tab) == "3 chillers, 4 pumps, 4 halls" and summary(tab).size == 1
  enter(tab, "Hall A load in kW", "1000")
  expect summary(tab)[1] == "The work under way leaves hall D short by 100 kW."
  enter(tab, "Hall A load in kW", "700")
  start(tab, "CH2")
  expect summary(tab).size == 1
  tab.click("Start it")
  expect summary(tab)[1] == "The work under way leaves halls B, C and D short, by 1,000 kW in all."
}

test "the jobs are there after a reload, in a second tab and in a copied link" {
  set_time_limit(120s)
  tab = open_tab(roomy_with([]))
  second = open_tab("/")
  for tag in ["P1", "CH1"] { start(tab, tag) }
  tab.reload()
  theirs = open_tab("/#{copied_link(tab)}", browser: "theirs")
  for shown in [tab, second, theirs] {
    expect listed_jobs(shown) == ["P1", "CH1"]
    expect summary(shown) == ["With 2 jobs under way, 40 of the other 152 repairs have to wait."]
  }
}

test "a link or an example asks first, and then replaces the jobs along with the plant" {
  tab = open_tab("/")
  start(tab, "CH1")
  if each(true, false) {
    tab.visit(roomy_with([]))
  } else {
    choose_example(tab, "A ring that's nearly right")
  }

  tab.click("Open it")
  expect listed_jobs(tab) == []
  tab.click("Undo")
  expect listed_jobs(tab) == ["CH1"]
}

// This is what the page saved before it had jobs.
const older_plant = `{"layout":"ring","chillers":4,"chiller_kw":1200,"pumps":3,"pump_flow":50,`
  + `"hall_loads":[700,600,500,400],"pattern":"double","exceptions":[]}`

test "a plant that was saved before there were jobs opens with none" {
  tab = open_tab("/")
  tab.store(:local, "design", older_plant)
  tab.reload()
  expect equipment(tab) == "4 chillers, 3 pumps, 4 halls" and listed_jobs(tab) == []
}

test "a printout has each job with its valves" {
  set_time_limit(120s)
  tab = open_tab(roomy_with(["PT-CH2", "P1"]))
  tab.set_printing(true)
  expect tab.is_visible("V-CH2-1, V-CH2-3, V-CH2-4") and tab.is_visible("V-P1-1, V-P1-2")
  expect listed_jobs(tab) == ["PT-CH2", "P1"]
}
