// Chooses which machines each hall draws on, when the mains are in pieces and its choice matters to
// the halls after it. This only proposes. cooling.stet fills the circuits, and overloads nothing.
//
// The machines that join the same two pieces are a pool, and any of them can stand in for another.
// Only two pieces of a main can have both of its kinds of machine, one at the north and one at the
// south, and no pipes cross. So the ways round the plant lie side by side, and each shares a pool
// only with its neighbor. That's why the best sharing comes out in whole kilowatts.
import ./cooling { Circuit, Turn }
import ./plant { Machine, Plant }
import ./simplex { Limit, best_amounts }

// A hall's circuits through one pool of pumps and one of chillers.
data Route { hall: Size, pumps: Set<Machine>, chillers: Set<Machine>, circuits: List<Circuit> }

// The return, pumped and supply pieces that a circuit passes. `pieces` numbers each part's.
fn pieces_on(circuit: Circuit, pieces: [Int]) -> (Int, Int, Int) {
  (pieces[circuit.pump.inlet], pieces[circuit.chiller.inlet], pieces[circuit.cooler.inlet])
}

// Whether any hall has more than one route. Each hall's circuits have to be together.
fn has_choice(circuits: [Circuit], pieces: [Int]) -> Bool {
  for at in 1..circuits.size {
    if circuits[at - 1].hall != circuits[at].hall { continue }
    if pieces_on(circuits[at - 1], pieces) != pieces_on(circuits[at], pieces) { return true }
  }

  false
}

fn routes_among(circuits: [Circuit], pieces: [Int]) -> List<Route> {
  claim every route in result {
    every circuit in route.circuits { circuits.has(circuit) }
  }

  var found = Map<(Size, (Int, Int, Int)), Route>()
  for circuit in circuits {
    Circuit { pump, chiller, hall, .. } = circuit
    edit route = found.get_or_insert((hall, pieces_on(circuit, pieces)), Route {
      hall,
      pumps: Set(),
      chillers: Set(),
      circuits: [],
    })

    route.pumps.add(pump)
    route.chillers.add(chiller)
    route.circuits.push(circuit)
  }

  found.values()
}

// The kW that each route carries, when each hall has the most that those before it can leave it.
fn best_sharing(plant: Plant, routes: [Route]) -> List<Int> {
  var limits = List<Limit>()
  for index, hall in plant.halls {
    limits.push(Limit { covers: routes.map(it => it.hall == index), most: hall.load })
  }

  for pool in routes.map(it => it.pumps) + routes.map(it => it.chillers) {
    covers = routes.map(it => it.pumps == pool or it.chillers == pool)
    limit = Limit { covers, most: pool.map(machine => Int(machine.rating)).sum() }
    if not limits.has(limit) { limits.push(limit) }
  }

  // A kilowatt for one hall is worth more than one for each of those after it.
  best_amounts(routes.map(it => 1 << (plant.halls.size - it.hall)), limits)
}

// The turns that give each route its share. There are none if no hall has a choice of routes.
pub fn best_turns(plant: Plant, circuits: [Circuit], pieces: [Int]) -> List<Turn> {
  claim every turn in result { circuits.has(turn.circuit) }

  if not has_choice(circuits, pieces) { return [] }
  routes = routes_among(circuits, pieces)
  var turns = List<Turn>(), given = List.filled(plant.halls.size, 0)
  for index, kw in best_sharing(plant, routes) {
    route = routes[index]
    given[route.hall] += kw
    for circuit in route.circuits { turns.push(Turn { circuit, up_to: given[route.hall] }) }
  }

  turns
}
