// Describes things in a cooling team's words.
import ./names { Item, Unit, hall_letter }
import ./sheet { side_of_tee }

pub fn describe(item: Item) -> Text {
  match item {
    :part(:machine(unit)) => describe_machine(unit)
    :part(:tee(tee)) => "{tee.main().label} tee at {tee.unit.tag()}"
    :part(:pipe(tee)) => "{tee.main().label} pipe {side_of_tee(tee, :after)} of {tee.unit.tag()}"
    :valve(site) => match site.arm {
      :branch => "{site.tee.unit.tag()} {site.tee.end.name} valve"
      else =>
        "{site.tee.main().label} valve {side_of_tee(site.tee, site.arm)} of {site.tee.unit.tag()}"
    }
  }
}

fn describe_machine(unit: Unit) -> Text {
  match unit {
    :pump(index) => "Pump {index + 1}"
    :chiller(index) => "Chiller {index + 1}"
    :cooler(hall, index) => "Hall {hall_letter(hall)} cooler {index + 1}"
  }
}
