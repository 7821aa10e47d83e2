// A drive through the network. Only this module can make a Route, and it refuses one that jumps or
// goes the wrong way, so the search that proposes routes doesn't have to be trusted on that.
import ./network { Direction, Network, RoadId }
import ./period { Period }
import ./positions { Blade }
import ./spans { Span }

// Travel along one road, from one offset to another.
pub data Step { road: RoadId, direction: Direction, start: Size, end: Size }

pub fn Step.span(self) -> Span { Span { low: min(@start, @end), high: max(@start, @end) } }

pub fn Step.continues(self, previous: Step) -> Bool {
  @road == previous.road and @direction == previous.direction and @start == previous.end
}

// The same way, with a step ending `distance` meters along it, if it's that long.
pub fn cut_at(way: [Step], distance: Int) -> List<Step> {
  var steps = List<Step>(), left = distance
  for step in way {
    if 0 < left < step.span().length() {
      cut = step.start + left * step.direction.sign
      steps += [Step { ..step, end: cut }, Step { ..step, start: cut }]
    } else {
      steps.push(step)
    }

    left -= step.span().length()
  }

  steps
}

// `is_seen_on_road` says that the positions before and after the move are both on its road.
pub data Move { step: Step, period: Period, blade: Blade, is_seen_on_road: Bool = false }

// The moves are within these times, and each ends before the next one starts.
pub spec fn is_driven_during(moves: [Move], start: Moment, end: Moment) -> Bool {
  every at, move in moves {
    start <= move.period.start <= move.period.end <= end
      and every earlier in 0..at { moves[earlier].period.end <= move.period.start }
  }
}

// `period` runs from the first position that was fitted to the last. It includes time that the
// truck spent standing, which has no move.
pub type Route { pub readonly period: Period, pub readonly moves: List<Move> }
  claim is_driven_during(@moves, @period.start, @period.end)

pub fn Route.checked(network: Network, period: Period, take moves: List<Move>) -> Route? {
  proved require is_driven_during(moves, period.start, period.end)
  claim (result is not none) == is_drivable(network, old moves)
  claim if result is some(route) { route.moves == old moves and route.period == period }

  if not moves.all(move => allows(network, move.step)) { return none }
  for at in 1..moves.size {
    if not connects(network, moves[at - 1].step, moves[at].step) { return none }
  }

  Route { period, moves }
}

pub fn Route.moves_during(self, period: Period) -> [Move] {
  later = @moves[@moves.partition_point(move => move.period.end < period.start)..]
  later[..later.partition_point(move => move.period.start <= period.end)]
}

pub spec fn is_drivable(network: Network, moves: [Move]) -> Bool {
  (every move in moves { is_allowed(network, move.step) })
    and every at in 1..moves.size { is_connected(network, moves[at - 1].step, moves[at].step) }
}

// The step is on a road, and goes the way that it says, which isn't against a one-way sign.
spec fn is_allowed(network: Network, step: Step) -> Bool {
  road = network.roads.get(Int(step.road)) else return false
  match step.direction {
    :forward => step.start <= step.end <= road.length and road.one_way is not some(:backward)
    :backward => step.end <= step.start <= road.length and road.one_way is not some(:forward)
  }
}

// The second step starts where the first ended: at one place on a road, or at a shared junction.
spec fn is_connected(network: Network, first: Step, second: Step) -> Bool {
  left = network.roads.get(Int(first.road)) else return false
  entered = network.roads.get(Int(second.road)) else return false
  if first.road == second.road and first.end == second.start { return true }
  any exit in left.junctions {
    any entry in entered.junctions {
      exit.offset == first.end and entry.offset == second.start and exit.node == entry.node
    }
  }
}

fn allows(network: Network, step: Step) -> Bool {
  claim result == is_allowed(network, step)

  road = network.roads[step.road]
  road.allows(step.direction)
    and step.span().high <= road.length
    and (step.end - step.start) * step.direction.sign >= 0
}

fn connects(network: Network, first: Step, second: Step) -> Bool {
  claim result == is_connected(network, first, second)

  exits = network.roads[first.road].junctions
  entries = network.roads[second.road].junctions
  if first.road == second.road and first.end == second.start { return true }
  exits.any(exit => {
    exit.offset == first.end
      and entries.any(entry => entry.offset == second.start and entry.node == exit.node)
  })
}
