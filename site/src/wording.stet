// Describes things in a cooling team's words.
import ./jobs { Job }
import ./names { Item, Unit, hall_letter }
import ./remedy { Remedy }
import ./sheet { side_of_tee }
import ./shortage { Shortage }

pub fn describe(item: Item) -> Text {
  match item {
    :part(:machine(unit)) => describe_machine(unit)
    :part(:tee(tee)) => "{tee.main().label} tee at {tee.unit.tag()}"
    :part(:pipe(tee)) => "{tee.main().label} pipe {side_of_tee(tee, :after)} of {tee.unit.tag()}"
    :valve(site) => match site.arm {
      :branch => "{site.tee.unit.tag()} {site.tee.end.name} valve"
      else =>
        "{site.tee.main().label} valve {side_of_tee(site.tee, site.arm)} of {site.tee.unit.tag()}"
    }
  }
}

fn describe_machine(unit: Unit) -> Text {
  match unit {
    :pump(index) => "Pump {index + 1}"
    :chiller(index) => "Chiller {index + 1}"
    :cooler(hall, index) => "Hall {hall_letter(hall)} cooler {index + 1}"
  }
}

// Says what a remedy adds to a design, as in "close the mains into rings and add 1 pump".
pub fn describe_remedy(remedy: Remedy) -> Text {
  Remedy { before, after, extra_valves } = remedy
  var steps = List<Text>()
  if after.layout != before.layout { steps.push("close the mains into rings") }
  if after.chillers > before.chillers {
    steps.push("add {(after.chillers - before.chillers).with_noun("chiller", "chillers")}")
  }

  if after.chiller_kw > before.chiller_kw {
    steps.push("use {after.chiller_kw.with_commas()} kW chillers")
  }

  if after.pumps > before.pumps {
    steps.push("add {(after.pumps - before.pumps).with_noun("pump", "pumps")}")
  }

  if after.pump_flow > before.pump_flow {
    steps.push("use {after.pump_flow.with_commas()} L/s pumps")
  }

  match extra_valves {
    [] => {}
    [only] => steps.push("fit {only.tag()} ({describe(:valve(only))})")
    several => steps.push("fit {several.size} extra valves")
  }

  if steps.is_empty() { "change nothing" } else { in_words(steps, "and") }
}

// As in "A, B and C".
pub fn in_words(take words: List<Text>, conjunction: Str) -> Text {
  last = words.pop() else return ""
  if words.is_empty() { last } else { "{words.join(", ")} {conjunction} {last}" }
}

// Handing back any one of these jobs would allow the repair.
pub fn describe_wait(jobs: [Item]) -> Text {
  if jobs.is_empty() { return "Has to wait for more than one job" }
  "Has to wait for {in_words(jobs.map(job => job.tag()), "or")}"
}

// Says why a repair can't be started while a job that it clashes with is under way.
pub fn describe_clash(tried: Job, job: Job) -> Text {
  if tried.item is :valve(site) and job.holds(site) {
    "It can't be started while {job.item.tag()} holds this valve shut."
  } else {
    "It can't be started, since it closes {job.item.tag()}, which is being repaired."
  }
}

// As in "halls C and D short, by 500 kW in all". It's none if every hall gets its load.
pub fn describe_shortage(shortage: Shortage) -> Text? {
  missing = shortage.kw.with_commas()
  match shortage.halls.map(hall => Text(hall_letter(hall))) {
    [] => none
    [only] => "hall {only} short by {missing} kW"
    several => "halls {in_words(several, "and")} short, by {missing} kW in all"
  }
}
