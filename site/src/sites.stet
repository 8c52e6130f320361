// The places where a design can have a valve.
import ./blueprint { calls_for_site, leads_to, main_of }
import ./design { Design }
import ./names { Main, Site }
import ./pipework { pipes_along, tees_along }

// This is much quicker than building the plant to look at its joints.
pub fn sites_of(design: Design) -> List<Site> {
  claim every site: Site { result.has(site) == calls_for_site(design, site) }

  sites_along(design, :pumped) + sites_along(design, :supply) + sites_along(design, :returning)
}

fn sites_along(design: Design, main: Main) -> List<Site> {
  claim every site: Site {
    result.has(site) == (main_of(site.tee) == main and calls_for_site(design, site))
  }

  (tees, pipes) = (tees_along(design, main), pipes_along(design, main))
  prove every tee in tees {
    leads_to(design, Site { tee, arm: :branch }, :machine(tee.unit))
  }

  prove every (from, to) in pipes {
    leads_to(design, Site { tee: from, arm: :after }, :pipe(from))
      and leads_to(design, Site { tee: to, arm: :before }, :pipe(from))
  }

  tees.map(tee => Site { tee, arm: :branch })
    + pipes.map(((from, _)) => Site { tee: from, arm: :after })
    + pipes.map(((_, to)) => Site { tee: to, arm: :before })
}
