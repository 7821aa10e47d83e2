// Fits each truck's positions to the roads.
import graph
import parallel
import ./lattice { Lattice, Leg, Sighting }
import ./network { Direction, Network, RoadId }
import ./period { Period }
import ./positions { Blade, Position, blade_throughout }
import ./road_graph { RoadGraph }
import ./route { Move, Route }
import ./spans { Span }
import ./tolerances { Tolerances }

// Positions and routes are in order of time. One route ends and another begins at a long gap, and
// wherever the positions fit no legal drive. Nothing is assumed about the time between them.
pub data Trail {
  positions: List<Position> = [],
  routes: List<Route> = [],
  rivals: List<Rival> = [],
  breaks: List<Break> = [],
  strays: List<Sighting> = [],  // These were ignored in the middle of a route.
}

// Two sightings in a row that no route joins.
pub data Break { from: Sighting, to: Sighting }

// A stretch that isn't on the likeliest route, but may have been plowed on one that fits nearly as
// well, as when two roads are too close to tell apart.
pub data Rival { road: RoadId, direction: Direction, span: Span, period: Period }

// Returns each truck's trail, in order of the trucks' names.
pub fn fit_all(
  network: Network,
  by_truck: Map<Text, List<Position>>,
  tolerances: Tolerances,
) -> Map<Text, Trail> {
  roads = RoadGraph(network)
  trucks = by_truck.keys().sorted()
  Map.of_pairs(parallel.map(trucks, truck => (truck, fit(roads, by_truck[truck], tolerances))))
}

fn fit(roads: RoadGraph, positions: [Position], tolerances: Tolerances) -> Trail {
  sightings = sightings_of(positions, tolerances)
  var trail = Trail { positions }, search = roads.new_search(), next = 0
  while next < sightings.size {
    rest = sightings[next..]
    if next > 0 {
      trail.breaks.push(Break { from: sightings[next - 1], to: rest[0] })
    }

    fitted = Lattice(roads, edit search, rest, tolerances)
    count = fitted.sighting_count()
    next += max(count, 1)
    if count == 0 { continue }

    var moves = List<Move>()
    for leg in fitted.best_legs() {
      moves.append(moves_of(roads, edit search, positions, rest, leg))
      trail.strays.extend(rest[leg.from + 1..leg.to])
    }

    period = Period { start: rest[0].period.start, end: rest[count - 1].period.end }
    best = Route.checked(roads.network, period, moves) else panic("a fitted route is drivable")
    for leg in fitted.plausible_legs() {
      for move in moves_of(roads, edit search, positions, rest, leg) {
        if move.blade is not :up { trail.rivals.append(departures(move, best)) }
      }
    }

    trail.routes.push(best)
  }

  trail
}

// The parts of a move that the best route doesn't also drive at that time.
fn departures(move: Move, best: Route) -> List<Rival> {
  (road, direction) = (move.step.road, move.step.direction)
  same_way = best.moves_during(move.period)
    .filter(each => each.step.road == road and each.step.direction == direction)
  left = spans.outside([move.step.span()], same_way.map(each => each.step.span()))
  left.map(span => Rival { road, direction, span, period: move.period })
}

// Groups positions that are too close together to show movement. Otherwise the noise around a
// parked truck would look like driving back and forth.
fn sightings_of(positions: [Position], tolerances: Tolerances) -> List<Sighting> {
  var sightings = List<Sighting>()
  for at, position in positions {
    if edit sightings.last() is some(open)
        and position.time - open.period.end <= tolerances.max_gap
        and position.point.distance(open.point) <= tolerances.radius() {
      open.last = at
      open.period.end = position.time
    } else {
      period = Period { start: position.time, end: position.time }
      sightings.push(Sighting { first: at, last: at, point: position.point, period })
    }
  }

  sightings
}

// The moves along a leg, timed as if the truck kept a steady speed. Those of no length are kept,
// since a connector that rounds to 0 meters may be all that joins two roads.
fn moves_of(
  roads: RoadGraph,
  edit search: graph.Search,
  positions: [Position],
  sightings: [Sighting],
  leg: Leg,
) -> List<Move> {
  (from, to) = (sightings[leg.from], sightings[leg.to])
  whole = Period { start: from.period.end, end: to.period.start }

  // One stray position is noise. With more, the truck may really have been off this road.
  strays = to.first - from.last - 1
  blade: Blade = if strays > 1 {
    :unsure
  } else {
    blade_throughout(positions[from.last..=to.first])
  }

  steps = roads.way(edit search, leg.start, leg.end) else panic("the lattice found this way")
  length = steps.sum(step => step.span().length())
  is_seen_on_road = steps.all(step => step.road == steps[0].road)
  var moves = List<Move>(), driven = 0
  for step in steps {
    start = whole.moment_at(driven, length)
    driven += step.span().length()
    period = Period { start, end: whole.moment_at(driven, length) }
    moves.push(Move { step, period, blade, is_seen_on_road })
  }

  moves
}
