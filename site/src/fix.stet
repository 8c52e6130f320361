// The fix for every blocked repair. It fits every valve, and takes back those that aren't needed.
import ./design { Design }
import ./pipework { build }
import ./remedy { has_given_valves, keeps_equipment, with_rings_and_spares }
import ./remembered { as_drawn, remembering }
import ./trim { is_maintainable, unneeded_valves }

// Returns the design with what it needs for every repair. Nothing is taken out of it.
pub fn make_maintainable(design: Design) -> Design {
  claim is_maintainable(result)
  claim keeps_equipment(design, result) and has_given_valves(design, result)

  better = with_rings_and_spares(as_drawn(design))
  added = build(better).joints.filter(joint => not joint.has_valve).map(joint => joint.site)
  complete = better.with_valves(added, true)
  lean = complete.with_valves(unneeded_valves(complete, added), false)
  mended = remembering(lean, design.exceptions)
  if not is_maintainable(mended) { panic("only valves that no repair needs were taken back") }
  mended
}
