// Plants to start from.
import ./design { Design }

// It has its rings and its spares, so it looks sound until one of its own valves needs repair.
pub const first_design = Design {
  layout: :ring,
  chillers: 3,
  chiller_kw: 1200,
  pumps: 3,
  pump_flow: 50,
  hall_loads: [700, 600, 500, 400],
  pattern: :single,
}
