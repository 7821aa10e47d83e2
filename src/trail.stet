// Fits each truck's positions to the roads.
import graph
import parallel
import ./geo
import ./lattice { Lattice, Leg, Sighting, follows_closely }
import ./network { Direction, Network, RoadId }
import ./period { Period, share_grows, share_of }
import ./positions { Blade, Position, blade_throughout, is_in_order }
import ./road_graph { RoadGraph }
import ./route { Move, Route, cut_at, is_drivable, is_driven_during }
import ./spans { Span }
import ./tolerances { Tolerances }
import ./wild

// Positions and routes are in order of time. One route ends and another begins at a long gap, and
// wherever the positions fit no legal drive, or only one on roads that they plainly aren't on.
// Nothing is assumed about the time between them.
pub data Trail {
  positions: List<Position> = [],
  routes: List<Route> = [],
  rivals: List<Rival> = [],
  breaks: List<Break> = [],
  strays: List<Sighting> = [],  // These were ignored in the middle of a route.
}

// Two sightings in a row that no route joins.
pub data Break { from: Sighting, to: Sighting }

// A stretch that isn't on the likeliest route, but may have been plowed on one that fits nearly as
// well, as when two roads are too close to tell apart.
pub data Rival { road: RoadId, direction: Direction, span: Span, period: Period }

// The move was made between two positions with no long gap between them. Its blade is down only if
// they, and any in between, all say so.
pub spec fn is_witnessed(move: Move, positions: [Position], max_gap: Duration) -> Bool {
  any first in 0..positions.size {
    any last in first + 1..positions.size { is_between(move, positions, first, last, max_gap) }
  }
}

spec fn is_between(
  move: Move,
  positions: [Position],
  first: Int,
  last: Int,
  max_gap: Duration,
) -> Bool {
  0 <= first < last < positions.size
    and positions[first].time <= move.period.start
    and move.period.end <= positions[last].time
    and positions[last].time - positions[first].time <= max_gap
    and (move.blade is not :down or every at in first..=last { positions[at].blade is :down })
}

pub spec fn Trail.is_witnessed(self, max_gap: Duration) -> Bool {
  every route in @routes {
    every move in route.moves { is_witnessed(move, @positions, max_gap) }
  }
}

// No route overlaps another in time, so no drive is there twice.
spec fn Trail.is_one_journey(self) -> Bool {
  every at, route in @routes {
    every earlier in 0..at { @routes[earlier].period.end <= route.period.start }
  }
}

// Returns each truck's trail, in order of the trucks' names.
pub fn fit_all(
  network: Network,
  by_truck: Map<Text, List<Position>>,
  tolerances: Tolerances,
) -> Map<Text, Trail> {
  proved require every _, positions in by_truck { is_in_order(positions) }
  claim every truck: Text { result.has(truck) == by_truck.has(truck) }
  claim every truck, trail in result {
    identical(trail.positions, by_truck[truck]) and trail.is_witnessed(tolerances.max_gap)
  }

  claim every _, trail in result { trail.is_one_journey() }
  claim every _, trail in result {
    every route in trail.routes { is_drivable(network, route.moves) }
  }

  roads = RoadGraph(network)
  trucks = by_truck.keys().sorted()
  Map.of_pairs(parallel.map(trucks, truck => (truck, fit(roads, by_truck[truck], tolerances))))
}

fn fit(roads: RoadGraph, positions: [Position], tolerances: Tolerances) -> Trail {
  proved require is_in_order(positions)
  claim identical(result.positions, positions) and result.is_witnessed(tolerances.max_gap)
  claim result.is_one_journey()
  claim every route in result.routes { is_drivable(roads.network, route.moves) }

  sightings = sightings_of(positions, tolerances)
  var trail = Trail { positions }, search = roads.new_search(), next = 0
  while next < sightings.size {
    invariant every route in trail.routes {
      every later in next..sightings.size { route.period.end <= sightings[later].period.start }
    }

    rest = sightings[next..]
    if next > 0 {
      trail.breaks.push(Break { from: sightings[next - 1], to: rest[0] })
    }

    fitted = Lattice(roads, edit search, rest, tolerances)
    count = fitted.sighting_count()
    next += max(count, 1)
    if count == 0 { continue }

    var moves = List<Move>(), first = 0
    legs = fitted.best_legs()
    for at, leg in legs {
      invariant if at > 0 {
        first <= legs[at - 1].to
          and is_driven_during(moves, rest[first].period.start, rest[legs[at - 1].to].period.start)
      } else {
        first == 0 and moves.is_empty()
      }

      invariant every move in moves { is_witnessed(move, positions, tolerances.max_gap) }
      invariant every route in trail.routes { route.period.end <= rest[first].period.start }

      if leg.is_break {
        trail.routes.push(route_between(roads.network, rest[first], rest[leg.from], moves))
        for to in leg.from + 1..=leg.to {
          trail.breaks.push(Break { from: rest[to - 1], to: rest[to] })
        }

        (moves, first) = ([], leg.to)
      } else {
        moves.append(moves_of(roads, edit search, positions, rest, leg, tolerances))
        trail.strays.extend(rest[leg.from + 1..leg.to])
      }
    }

    trail.routes.push(route_between(roads.network, rest[first], rest[count - 1], moves))
    for leg in fitted.plausible_legs() {
      for move in moves_of(roads, edit search, positions, rest, leg, tolerances) {
        if move.blade is not :up { trail.rivals.append(departures(move, trail.routes)) }
      }
    }
  }

  trail
}

fn route_between(
  network: Network,
  first: Sighting,
  last: Sighting,
  take moves: List<Move>,
) -> Route {
  proved require is_driven_during(moves, first.period.start, last.period.end)

  period = Period { start: first.period.start, end: last.period.end }
  Route.checked(network, period, moves) else panic("a fitted route is drivable")
}

// The parts of a move that the best routes don't also drive at that time.
fn departures(move: Move, best: [Route]) -> List<Rival> {
  (road, direction) = (move.step.road, move.step.direction)
  later = best[best.partition_point(each => each.period.end < move.period.start)..]
  same_way = later[..later.partition_point(each => each.period.start <= move.period.end)]
    .flat_map(each => copy each.moves_during(move.period))
    .filter(each => each.step.road == road and each.step.direction == direction)
  left = spans.outside([move.step.span()], same_way.map(each => each.step.span()))
  left.map(span => Rival { road, direction, span, period: move.period })
}

// Each sighting is a run of the positions, and has their times. The runs are in order.
spec fn are_runs_of(sightings: [Sighting], positions: [Position]) -> Bool {
  every at, each in sightings {
    each.first <= each.last < positions.size
      and each.period.start == positions[each.first].time
      and each.period.end == positions[each.last].time
      and every earlier in 0..at { sightings[earlier].last < each.first }
  }
}

// Groups positions that are too close together to show movement. Otherwise the noise around a
// parked truck would look like driving back and forth. Positions with one time are grouped too,
// however far apart they are, since nothing says in which order the truck passed them.
fn sightings_of(positions: [Position], tolerances: Tolerances) -> List<Sighting> {
  claim are_runs_of(result, positions)

  var sightings = List<Sighting>()
  for at, position in positions {
    if edit sightings.last() is some(open)
        and position.time - open.period.end <= tolerances.max_gap
        and (position.time == open.period.end
          or position.point.distance(open.point) <= tolerances.radius()) {
      open.last = at
      open.period.end = position.time
    } else {
      period = Period { start: position.time, end: position.time }
      sightings.push(Sighting { first: at, last: at, point: position.point, period })
    }
  }

  sightings.map(each => Sighting {
    ..each,
    is_wild: each.period.duration() == 0s
      and wild.stands_around(positions[..each.first], positions[each.last + 1..], tolerances),
  })
}

// The moves along a leg, timed as if the truck kept a steady speed. Those of no length are kept,
// since a connector that rounds to 0 meters may be all that joins two roads.
fn moves_of(
  roads: RoadGraph,
  edit search: graph.Search,
  positions: [Position],
  sightings: [Sighting],
  leg: Leg,
  tolerances: Tolerances,
) -> List<Move> {
  spec before = sightings[leg.from]
  spec after = sightings[leg.to]
  claim if before.period.end <= after.period.start {
    is_driven_during(result, before.period.end, after.period.start)
  }

  claim every move in result {
    move.blade is not :down or every at, position in positions {
      if before.last <= at <= after.first { position.blade is :down }
    }
  }

  (from, to) = (sightings[leg.from], sightings[leg.to])
  whole = Period { start: from.period.end, end: to.period.start }

  way = roads.way(edit search, leg.start, leg.end) else panic("the lattice found this way")
  settled = blade_settles_after(positions[from.first..=from.last])
  steps = cut_at(way, settled)
  length = steps.sum(step => step.span().length())

  // One stray position is noise. With more, the truck may really have been off this road. And it
  // was parked around a wild one, though noise can make that look like a lap of one-way roads.
  strays = to.first - from.last - 1
  is_doubtful =
    strays > 1 or (sightings[leg.from + 1].is_wild and length > tolerances.length_error())
  blade: Blade = if is_doubtful { :unsure } else { blade_between(positions, from, to) }

  is_seen_on_road = steps.all(step => step.road == steps[0].road)
  var moves = List<Move>(), driven = 0, start = whole.start
  for step in steps {
    invariant driven >= 0 and every move in moves { move.blade == blade or move.blade is :unsure }
    invariant if whole.start <= whole.end {
      is_driven_during(moves, whole.start, start)
        and start <= whole.end
        and (start - whole.start).micros() == share_of(whole.duration().micros(), driven, length)
    }

    proof share_grows(whole.duration().micros(), driven, driven + step.span().length(), length)
    is_settled = driven >= settled
    driven += step.span().length()
    end = whole.moment_at(driven, length)
    moves.push(Move {
      step,
      period: Period { start, end },
      blade: if is_settled { blade } else { :unsure },
      is_seen_on_road,
    })

    start = end
  }

  moves
}

// Any position with the time of either end may have come between the two sightings.
fn blade_between(positions: [Position], from: Sighting, to: Sighting) -> Blade {
  first = from.first
    + positions[from.first..from.last].partition_point(each => each.time < from.period.end)
  last = to.first
    + positions[to.first + 1..=to.last].partition_point(each => each.time <= to.period.start)
  blade_throughout(positions[first..=last])
}

// How many meters from a sighting's first position the blade took the state that it has at the
// last. A leg starts at the first, and the truck may have been creeping on since then.
fn blade_settles_after(run: [Position]) -> Int {
  last = run[run.size - 1]
  changed = run.last_where(each => each.blade != last.blade) else return 0
  settled = run.first_where(each => each.time > changed.time) else last
  geo.rounded(run[0].point.distance(settled.point))
}
