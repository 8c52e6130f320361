// The choices that a cooling team makes. All the rest is worked out from these.
import json { Json }
import ./names { Arm, HallIndex, Item, Site, Tee, max_halls, max_machines }

// A liter of water a second carries about 25 kW when it warms by 6 °C.
pub const kw_per_liter = 25

// Five of the largest machines can carry six of the largest halls, so any design can be mended.
pub const max_chiller_kw = 99_999
pub const max_pump_flow = 9_999
pub const max_hall_load = 50_000

pub type MachineCount = Int where 1 <= it <= max_machines
pub type Kilowatts = Int where 1 <= it <= max_chiller_kw
pub type LitersPerSecond = Int where 1 <= it <= max_pump_flow
pub type HallLoad = Int where 1 <= it <= max_hall_load

pub table Layout | label: Str {
  ring           | "Ring"
  branching      | "Branching"
}

// Where valves go, unless someone has chosen otherwise for a site.
pub table Pattern | label: Str {
  bare            | "No valves"
  machines        | "At machines only"
  single          | "One between tees"
  double          | "Two between tees"
}

table pattern_fits(pattern: Pattern, arm: Arm) -> Bool {
  :bare   | _       => false
  _       | :branch => true
  :single | :after  => true
  :double | _       => true
  _       | _       => false
}

pub data Design {
  layout: Layout,
  chillers: MachineCount,
  chiller_kw: Kilowatts,
  pumps: MachineCount,
  pump_flow: LitersPerSecond,
  hall_loads: List<HallLoad>,
  pattern: Pattern,
  // The sites that have a valve where the pattern has none, or none where it has one. They include
  // those of machines, halls and rings that have been removed, so that a plus button or Ring can
  // bring those back with the valves that they had.
  exceptions: List<Site> = [],
  // The repairs that are under way, in the order that they were started.
  jobs: List<Item> = [],
} where 1 <= hall_loads.size <= max_halls

pub Design is Json

pub fn Design.pump_kw(self) -> Size { @pump_flow * kw_per_liter }

pub fn Design.load(self) -> Int { @hall_loads.sum(load => Int(load)) }

pub fn Design.chillers_needed(self) -> Int { @load().ceil_div(@chiller_kw) }

pub fn Design.pumps_needed(self) -> Int { @load().ceil_div(@pump_kw()) }

pub fn Design.has_valve(self, site: Site) -> Bool {
  spec is_usual = match site.arm {
    :branch => @pattern != :bare
    :after => @pattern is :single | :double
    :before => @pattern == :double
  }

  claim result == if @exceptions.has(site) { not is_usual } else { is_usual }

  pattern_fits(@pattern, site.arm) != @exceptions.has(site)
}

pub fn Design.set_valve(edit self, site: Site, is_fitted: Bool) {
  claim @has_valve(site) == is_fitted
  claim every other: Site { other == site or @has_valve(other) == old @has_valve(other) }
  claim identical(self, Design { ..old self, exceptions: @exceptions })

  @exceptions.retain(other => other != site)
  if pattern_fits(@pattern, site.arm) != is_fitted { @exceptions.push(site) }
}

pub spec fn differs_only_in_valves(before: Design, after: Design) -> Bool {
  after == Design { ..before, exceptions: after.exceptions }
}

pub fn Design.with_valves(take self, sites: [Site], is_fitted: Bool) -> Design {
  claim differs_only_in_valves(old self, result)
  claim every site: Site {
    result.has_valve(site) == if sites.has(site) { is_fitted } else { (old self).has_valve(site) }
  }

  for site in sites { @set_valve(site, is_fitted) }
  self
}

pub fn Design.without_valve(self, site: Site) -> Design { @with_valves([site], false) }

pub fn Design.set_pattern(edit self, pattern: Pattern) {
  @pattern = pattern
  @exceptions.clear()
}

// A new hall starts with the load of the one before it.
pub fn Design.set_hall_count(edit self, count: Int) {
  require 1 <= count <= max_halls

  loads = copy @hall_loads
  @hall_loads = List.filled_by(count, hall => loads[min(hall, loads.size - 1)])
}

// The later halls each move up a letter.
pub fn Design.remove_hall(edit self, removed: HallIndex) {
  require 1 < @hall_loads.size and removed < @hall_loads.size
  claim @hall_loads == (old @hall_loads)[..removed] + (old @hall_loads)[removed + 1..]
  claim identical(self, Design { ..old self, hall_loads: @hall_loads, exceptions: @exceptions })
  claim every site: Site {
    match site.tee.unit {
      :cooler(hall, index) => if hall >= @hall_loads.size {
        // A hall that's added next has just the pattern's valves.
        not @exceptions.has(site)
      } else if hall >= removed and site.arm == :branch {
        // A cooler that has moved up has the inlet and outlet valves that it had.
        was_at = Site {
          tee: Tee { unit: :cooler(hall + 1, index), end: site.tee.end },
          arm: :branch,
        }

        @has_valve(site) == old @has_valve(was_at)
      } else {
        @has_valve(site) == old @has_valve(site)
      }
      else => @has_valve(site) == old @has_valve(site)
    }
  }

  _ = @hall_loads.remove(removed)
  halls_left = @hall_loads.size
  @exceptions = @exceptions.filter_map(site => site_after_removal(site, removed, halls_left))
}

// A cooler takes its inlet and outlet valves along, and the valves on the mains stay where they
// are. Nothing is kept beyond the halls that are left, not even for one that the minus button took.
fn site_after_removal(site: Site, removed: HallIndex, halls_left: Int) -> Site? {
  :cooler(hall, index) = site.tee.unit else return site
  is_branch = site.arm == :branch
  if is_branch and hall == removed { return none }
  new_hall = if is_branch and hall > removed { hall - 1 } else { hall }
  if new_hall >= halls_left { return none }
  Site { ..site, tee: Tee { ..site.tee, unit: :cooler(new_hall, index) } }
}
