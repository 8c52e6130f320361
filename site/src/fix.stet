// The fix for every blocked repair. It fits every valve, and takes back those that aren't needed.
import ./design { Design }
import ./pipework { build }
import ./remedy { Remedy, with_rings_and_spares }
import ./trim { is_maintainable, unneeded_valves }

// Adds what the design needs for every repair.
pub fn make_maintainable(design: Design) -> Remedy {
  claim result.before == design and is_maintainable(result.after)

  var remedy = Remedy(design, with_rings_and_spares(design))
  remedy.fit(build(remedy.after).joints.map(joint => joint.site))
  remedy.take_back_valves(unneeded_valves(remedy.after, remedy.extra_valves))
  if not is_maintainable(remedy.after) { panic("only valves that no repair needs were taken back") }
  remedy
}
