// The equipment schedule, which has a line for everything that's drawn.
import csv
import fields
import ./cooling { received }
import ./design { kw_per_liter }
import ./names { Item, hall_letter }
import ./plant { Plant }
import ./review { Repair }
import ./wording { describe }

pub data Entry {
  item: Item,
  tag: Text,
  kind: Text,
  description: Text,
  rating: Text,
  to_close: Text,
  is_safe: Bool,
  short_halls: Text,
  shortfall: Int,
}

pub Entry is fields.Fields

pub fn entries_for(plant: Plant, repairs: [Repair]) -> List<Entry> {
  require repairs.map(repair => repair.item) == plant.items()
  claim result.map(entry => entry.item) == plant.items()

  // The drawing has a symbol for each of `plant.valves()`. Each is listed once, and no other is.
  claim every joint in plant.valves() {
    result.count(entry => entry.item == :valve(joint.site)) == 1
  }

  claim every entry in result {
    if entry.item is :valve(site) {
      any joint in plant.valves() { joint.site == site }
    }
  }

  repairs.map(repair => entry_for(plant, repair))
}

fn entry_for(plant: Plant, repair: Repair) -> Entry {
  claim result.item == repair.item and result.is_safe == repair.is_safe

  var short_halls = List<Text>(), shortfall = 0
  for index, hall in plant.halls {
    missing = hall.load - received(repair.flows, index)
    if missing > 0 { short_halls.push(hall_letter(index)) }
    shortfall += missing
  }

  valves = repair.isolation.closed.map(joint => joint.site.tag())
  Entry {
    item: repair.item,
    tag: repair.item.tag(),
    kind: kind_of(repair.item),
    description: describe(repair.item),
    rating: rating_of(plant, repair.item),
    to_close: if valves.is_empty() { "Drain the whole plant" } else { valves.join(", ") },
    is_safe: repair.is_safe,
    short_halls: short_halls.join(", "),
    shortfall,
  }
}

fn kind_of(item: Item) -> Text {
  match item {
    :part(:machine(:chiller(_))) => "Chiller"
    :part(:machine(:pump(_))) => "Pump"
    :part(:machine(:cooler(_, _))) => "Cooler"
    :part(:tee(_)) => "Tee"
    :part(:pipe(_)) => "Pipe"
    :valve(_) => "Valve"
  }
}

fn rating_of(plant: Plant, item: Item) -> Text {
  :part(:machine(unit)) = item else return ""
  machines = plant.machines()
  machine =
    machines.first_where(it => it.unit == unit) else panic("it's one of the plant's machines")
  if unit is :pump(_) {
    "{(machine.rating / kw_per_liter).with_commas()} L/s"
  } else {
    "{machine.rating.with_commas()} kW"
  }
}

const headings: List<Text> = [
  "Tag",
  "Kind",
  "Description",
  "Size",
  "Valves to close",
  "Repair while running",
  "Halls left short",
  "Short by (kW)",
]

fn Entry.cells(self) -> List<Text> {
  answer = if @is_safe { "Yes" } else { "No" }
  [@tag, @kind, @description, @rating, @to_close, answer, @short_halls, "{@shortfall}"]
}

pub fn to_csv(entries: [Entry]) -> Text {
  var writer = csv.Writer.for_people(',')
  writer.write_row(headings)
  for entry in entries { writer.write_row(entry.cells()) }
  writer.take_text()
}
