// Fits each truck's positions to the roads.
import graph
import parallel
import ./chains { Chain, Choice }
import ./moves { moves_of }
import ./network { Direction, Network, RoadId }
import ./period { Period }
import ./positions { Position, is_in_order }
import ./road_graph { RoadGraph }
import ./route { Move, Route, is_drivable, is_driven_during }
import ./sightings { Sighting, are_runs_of, sightings_of }
import ./spans { Span }
import ./tolerances { Tolerances }

// Positions and routes are in order of time. One route ends and another begins at a long gap, and
// wherever the positions fit no legal drive, or only one on roads that they plainly aren't on.
// Nothing is assumed about the time between them.
pub data Trail {
  positions: List<Position> = [],
  routes: List<Route> = [],
  rivals: List<Rival> = [],
  breaks: List<Break> = [],
  strays: List<Sighting> = [],  // These were ignored in the middle of a route.
}

// Two sightings in a row that no route joins.
pub data Break { from: Sighting, to: Sighting }

// A stretch that isn't on the likeliest route, but may have been plowed on one that fits nearly as
// well, as when two roads are too close to tell apart.
pub data Rival { road: RoadId, direction: Direction, span: Span, period: Period }

// The move was made between two positions with no long gap between them. Its blade is down only if
// they, and any in between, all say so.
pub spec fn is_witnessed(move: Move, positions: [Position], max_gap: Duration) -> Bool {
  any first in 0..positions.size {
    any last in first + 1..positions.size { is_between(move, positions, first, last, max_gap) }
  }
}

spec fn is_between(
  move: Move,
  positions: [Position],
  first: Int,
  last: Int,
  max_gap: Duration,
) -> Bool {
  0 <= first < last < positions.size
    and positions[first].time <= move.period.start
    and move.period.end <= positions[last].time
    and positions[last].time - positions[first].time <= max_gap
    and (move.blade is not :down or every at in first..=last { positions[at].blade is :down })
}

pub spec fn Trail.is_witnessed(self, max_gap: Duration) -> Bool {
  every route in @routes {
    every move in route.moves { is_witnessed(move, @positions, max_gap) }
  }
}

// No route overlaps another in time, so no drive is there twice.
spec fn Trail.is_one_journey(self) -> Bool {
  every at, route in @routes {
    every earlier in 0..at { @routes[earlier].period.end <= route.period.start }
  }
}

// Returns each truck's trail, in order of the trucks' names.
pub fn fit_all(
  network: Network,
  by_truck: Map<Text, List<Position>>,
  tolerances: Tolerances,
) -> Map<Text, Trail> {
  proved require every _, positions in by_truck { is_in_order(positions) }
  claim every truck: Text { result.has(truck) == by_truck.has(truck) }
  claim every truck, trail in result {
    identical(trail.positions, by_truck[truck]) and trail.is_witnessed(tolerances.max_gap)
  }

  claim every _, trail in result { trail.is_one_journey() }
  claim every _, trail in result {
    every route in trail.routes { is_drivable(network, route.moves) }
  }

  roads = RoadGraph(network)
  trucks = by_truck.keys().sorted()
  Map.of_pairs(parallel.map(trucks, truck => (truck, fit(roads, by_truck[truck], tolerances))))
}

fn fit(roads: RoadGraph, positions: [Position], tolerances: Tolerances) -> Trail {
  proved require is_in_order(positions)
  claim identical(result.positions, positions) and result.is_witnessed(tolerances.max_gap)
  claim result.is_one_journey()
  claim every route in result.routes { is_drivable(roads.network, route.moves) }

  sightings = sightings_of(positions, tolerances)
  var search = roads.new_search(), routes = List<Route>(), rivals = List<Rival>()
  Choice { likeliest, plausible } = chains.choose(roads, edit search, sightings, tolerances)
  for chain in likeliest {
    routes.push(route_along(roads, edit search, positions, sightings, chain, tolerances))
  }

  for leg in plausible {
    for move in moves_of(roads, edit search, positions, sightings, leg, tolerances) {
      if move.blade is not :up { rivals.append(departures(move, routes)) }
    }
  }

  Trail {
    positions,
    routes,
    rivals,
    breaks: breaks_outside(likeliest, sightings),
    strays: strays_within(likeliest, sightings),
  }
}

fn route_along(
  roads: RoadGraph,
  edit search: graph.Search,
  positions: [Position],
  sightings: [Sighting],
  chain: Chain,
  tolerances: Tolerances,
) -> Route {
  proved require is_in_order(positions) and are_runs_of(sightings, positions)
  proved require chain.is_sound(sightings, tolerances.max_gap)
  claim result.period.start == sightings[chain.first].period.start
  claim result.period.end == sightings[chain.last].period.end
  claim every move in result.moves { is_witnessed(move, positions, tolerances.max_gap) }
  claim is_drivable(roads.network, result.moves)

  period = Period {
    start: sightings[chain.first].period.start,
    end: sightings[chain.last].period.end,
  }

  var moves = List<Move>()
  for at, leg in chain.legs {
    invariant if at > 0 {
      is_driven_during(moves, period.start, sightings[chain.legs[at - 1].to].period.start)
    } else {
      moves.is_empty()
    }

    invariant every move in moves { is_witnessed(move, positions, tolerances.max_gap) }

    moves.append(moves_of(roads, edit search, positions, sightings, leg, tolerances))
  }

  Route.checked(roads.network, period, moves) else panic("a fitted route is drivable")
}

// Every two sightings in a row that aren't in one chain, whatever the reason is.
fn breaks_outside(chains: [Chain], sightings: [Sighting]) -> List<Break> {
  var is_joined_to_next = List.filled(sightings.size, false)
  for chain in chains {
    for at in chain.first..chain.last { is_joined_to_next[at] = true }
  }

  var breaks = List<Break>()
  for at in 0..sightings.size - 1 {
    if not is_joined_to_next[at] {
      breaks.push(Break { from: sightings[at], to: sightings[at + 1] })
    }
  }

  breaks
}

fn strays_within(chains: [Chain], sightings: [Sighting]) -> List<Sighting> {
  var strays = List<Sighting>()
  for chain in chains {
    for leg in chain.legs { strays.extend(sightings[leg.from + 1..leg.to]) }
  }

  strays
}

// The parts of a move that the best routes don't also drive at that time.
fn departures(move: Move, best: [Route]) -> List<Rival> {
  (road, direction) = (move.step.road, move.step.direction)
  later = best[best.partition_point(each => each.period.end < move.period.start)..]
  same_way = later[..later.partition_point(each => each.period.start <= move.period.end)]
    .flat_map(each => copy each.moves_during(move.period))
    .filter(each => each.step.road == road and each.step.direction == direction)
  left = spans.outside([move.step.span()], same_way.map(each => each.step.span()))
  left.map(span => Rival { road, direction, span, period: move.period })
}
