// Plants to start from.
import ./design { Design }

// It has its rings and its spares, so it looks sound until one of its own valves needs repair.
pub const first_design = Design {
  layout: :ring,
  chillers: 3,
  chiller_kw: 1200,
  pumps: 3,
  pump_flow: 50,
  hall_loads: [700, 600, 500, 400],
  pattern: :single,
}

pub table Example | title: Str {
  lowest_bid      | "The lowest bid"
  dead_ends       | "Spares, but no way round"
  nearly          | "A ring that's nearly right"
  campus          | "A maintainable campus"
}

pub fn Example.design(self) -> Design {
  match self {
    :lowest_bid => Design {
      ..first_design,
      layout: :branching,
      chillers: 2,
      pumps: 2,
      hall_loads: [700, 600, 500],
      pattern: :machines,
    }
    :dead_ends => Design { ..first_design, layout: :branching, pattern: :double }
    :nearly => first_design
    :campus => Design {
      layout: :ring,
      chillers: 5,
      chiller_kw: 2000,
      pumps: 4,
      pump_flow: 110,
      hall_loads: [1600, 1600, 1200, 1200, 1000, 1000],
      pattern: :double,
    }
  }
}
