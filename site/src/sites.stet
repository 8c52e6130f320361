// The places where a design can have a valve.
import ./blueprint { calls_for_site, is_on, is_piped, leads_to, main_of, rank }
import ./design { Design }
import ./names { Main, Site, Tee }
import ./pipework { pipes_along, tees_along }

// This is much quicker than building the plant to look at its joints.
pub fn sites_of(design: Design) -> List<Site> {
  claim every site: Site { result.has(site) == calls_for_site(design, site) }

  sites_along(design, :pumped) + sites_along(design, :supply) + sites_along(design, :returning)
}

fn sites_along(design: Design, main: Main) -> List<Site> {
  claim every site: Site {
    result.has(site) == (main_of(site.tee) == main and calls_for_site(design, site))
  }

  (tees, pipes) = (tees_along(design, main), pipes_along(design, main))
  prove every tee in tees {
    leads_to(design, Site { tee, arm: :branch }, :machine(tee.unit))
  }

  prove every (from, to) in pipes {
    leads_to(design, Site { tee: from, arm: :after }, :pipe(from))
      and leads_to(design, Site { tee: to, arm: :before }, :pipe(from))
  }

  tees.map(tee => Site { tee, arm: :branch })
    + pipes.map(((from, _)) => Site { tee: from, arm: :after })
    + pipes.map(((_, to)) => Site { tee: to, arm: :before })
}

// Adding machines, or closing the mains into rings, takes no site away.
pub proof fn no_site_is_lost(less: Design, more: Design, site: Site) {
  require less.hall_loads == more.hall_loads
  require less.chillers <= more.chillers and less.pumps <= more.pumps
  require more.layout == :ring or less.layout == :branching
  claim if calls_for_site(less, site) { calls_for_site(more, site) }

  prove every other: Tee {
    if is_piped(less, site.tee, other) { has_pipe_from(more, site.tee) }
  } by {
    a_pipe_leaves(more, site.tee, other)
  }

  prove every other: Tee {
    if is_piped(less, other, site.tee) { has_pipe_to(more, site.tee) }
  } by {
    a_pipe_arrives(more, other, site.tee)
  }

  prove every from: Tee {
    if site.arm == :before and is_piped(more, from, site.tee) { leads_to(more, site, :pipe(from)) }
  }
}

spec fn has_pipe_from(design: Design, from: Tee) -> Bool {
  any to: Tee { is_piped(design, from, to) }
}

spec fn has_pipe_to(design: Design, to: Tee) -> Bool {
  any from: Tee { is_piped(design, from, to) }
}

// A number that grows with the clockwise way between two tees. No two ranks are 100 apart.
spec fn gap(from: Tee, to: Tee) -> Int {
  if rank(from) < rank(to) { rank(to) - rank(from) } else { 100 + rank(to) - rank(from) }
}

// If a main goes on to another tee, then a pipe leads to that one or to a nearer one.
proof fn a_pipe_leaves(design: Design, from: Tee, other: Tee) {
  require is_on(design, main_of(from), from) and is_on(design, main_of(from), other)
  require rank(from) < rank(other) or design.layout == :ring
  claim has_pipe_from(design, from)
  decreases gap(from, other)

  prove every nearer: Tee {
    if is_on(design, main_of(from), nearer) and gap(from, nearer) < gap(from, other) {
      has_pipe_from(design, from)
    }
  } by {
    a_pipe_leaves(design, from, nearer)
  }
}

// If a main comes from another tee, then a pipe leads from that one or from a nearer one.
proof fn a_pipe_arrives(design: Design, other: Tee, to: Tee) {
  require is_on(design, main_of(to), to) and is_on(design, main_of(to), other)
  require rank(other) < rank(to) or design.layout == :ring
  claim has_pipe_to(design, to)
  decreases gap(other, to)

  prove every nearer: Tee {
    if is_on(design, main_of(to), nearer) and gap(nearer, to) < gap(other, to) {
      has_pipe_to(design, to)
    }
  } by {
    a_pipe_arrives(design, nearer, to)
  }
}
