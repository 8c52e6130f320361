// What each thing in a plant is called. Everything is named after the machine that it's next to, so
// a valve keeps its tag when machines are added or taken away.
import json { Json }

pub const max_machines = 6
pub const max_halls = 6
pub const coolers_per_hall = 2

pub type MachineIndex = Int where 0 <= it < max_machines
pub type HallIndex = Int where 0 <= it < max_halls
pub type CoolerIndex = Int where 0 <= it < coolers_per_hall

pub type Unit = pump(MachineIndex) | chiller(MachineIndex) | cooler(HallIndex, CoolerIndex)
pub type End = inlet | outlet

// Water goes through a pump to the pumped main, through a chiller to the supply main, and through a
// hall's cooler to the return main.
pub table Main | label: Str | letter: Str {
  pumped       | "Pumped"   | "P"
  supply       | "Supply"   | "S"
  returning    | "Return"   | "R"
}

// Where one end of a machine meets a main.
pub data Tee { unit: Unit, end: End }

// A tee has a branch to its machine, and two arms along the main, which is followed clockwise.
pub type Arm = branch | before | after

// A place where a valve can be fitted.
pub data Site { tee: Tee, arm: Arm }
pub Site is Json

// A pipe is the length of main from its tee to the next one.
pub type Part = machine(Unit) | tee(Tee) | pipe(Tee)

// Anything that may need repair.
pub type Item = part(Part) | valve(Site)
pub Item is Json

pub fn hall_letter(hall: HallIndex) -> Str { "ABCDEF"[hall..hall + 1] }

pub fn Unit.tag(self) -> Text {
  claim match self {
    :pump(index) => result.size == 2 and result[0] == 'P' and result[1] == '1' + index
    :chiller(index) =>
      result.size == 3 and result[0] == 'C' and result[1] == 'H' and result[2] == '1' + index
    :cooler(hall, index) =>
      result.size == 2 and result[0] == 'A' + hall and result[1] == '1' + index
  }

  match self {
    :pump(index) => "P{index + 1}"
    :chiller(index) => "CH{index + 1}"
    :cooler(hall, index) => "{hall_letter(hall)}{index + 1}"
  }
}

pub fn Tee.main(self) -> Main {
  match (@unit, @end) {
    (:pump(_), :outlet) | (:chiller(_), :inlet) => :pumped
    (:chiller(_), :outlet) | (:cooler(_, _), :inlet) => :supply
    (:cooler(_, _), :outlet) | (:pump(_), :inlet) => :returning
  }
}

table valve_number(end: End, arm: Arm) -> Int {
  :inlet  | :branch => 1
  :outlet | :branch => 2
  :inlet  | :before => 3
  :inlet  | :after  => 4
  :outlet | :before => 5
  :outlet | :after  => 6
}

pub fn Site.tag(self) -> Text { "V-{@tee.unit.tag()}-{valve_number(@tee.end, @arm)}" }

pub fn Site.from_tag(tag: Str) -> Site? {
  for unit in every_unit() {
    for end in End.all {
      for arm in Arm.all {
        site = Site { tee: Tee { unit, end }, arm }
        if site.tag() == tag { return site }
      }
    }
  }

  none
}

fn every_unit() -> List<Unit> {
  var units = List<Unit>()
  for index in 0..max_machines { units.extend([Unit.pump(index), Unit.chiller(index)]) }
  for hall in 0..max_halls {
    for index in 0..coolers_per_hall { units.push(:cooler(hall, index)) }
  }

  units
}

pub fn Item.tag(self) -> Text {
  match self {
    :part(:machine(unit)) => unit.tag()
    :part(:tee(tee)) => "{tee.main().letter}T-{tee.unit.tag()}"
    :part(:pipe(tee)) => "{tee.main().letter}P-{tee.unit.tag()}"
    :valve(site) => site.tag()
  }
}

// People find things by their tags, so no two things may share one.
pub proof fn tags_differ(a: Item, b: Item) { claim (a.tag() == b.tag()) == (a == b) }

test "a tag says what a thing is, and which machine it's next to" {
  tee = Tee { unit: :chiller(1), end: :outlet }
  expect Item.part(:machine(:cooler(2, 1))).tag() == "C2"
  expect Item.part(:tee(tee)).tag() == "ST-CH2"
  expect Item.part(:pipe(Tee { unit: :pump(0), end: :inlet })).tag() == "RP-P1"
  expect Item.valve(Site { tee, arm: :after }).tag() == "V-CH2-6"
}
