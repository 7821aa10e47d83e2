// Chooses a spot on the roads for each of a truck's sightings, by the Viterbi algorithm, after
// Newson and Krumm's "Hidden Markov Map Matching Through Noise and Sparseness".
//
// A cost is minus the logarithm of a likelihood, so a route that costs 5 more than another is about
// 150 times less likely. A route pays for each position's distance from its road, for detours, for
// corners, for turning around, and for each sighting that it ignores as a stray. It may also pay to
// break off and begin again, since a truck can leave a road where the map has no way off it.
import graph
import ./geo
import ./period
import ./road_graph { Candidate, RoadGraph, Spot }
import ./sightings { Sighting }
import ./tolerances { Tolerances }

const corner_cost = 1.0
const u_turn_cost = 5.0
const stray_cost = 10.0
const max_strays_in_a_row = 2

// README.md gives this threshold. A position that's 30 m from its road costs 4.5 by default, so
// five of those outweigh a break. Turning around for the longest detour doesn't.
const break_cost = 20.0

// A detour costs 1 for each 1.5 meters a second that it adds to the straight line.
const detour_speed = 1.5

// A longer detour more likely means that the truck took a road that isn't on the map.
const max_detour_cost = 8.0

// A route that costs at most this much more than the best one can't be ruled out.
const rival_margin = 5.0

// A stuck tracker repeats one place, then jumps to another and carries on from there. That hides a
// long gap, so a route mustn't pass over the jump as it would a stray, which jumps back.
fn was_stuck(sightings: [Sighting], tolerances: Tolerances) -> Bool {
  [stood, jumped, next, ..] = sightings else return false
  stood.period.duration() > tolerances.max_gap
    and stood.jumps_to(jumped, tolerances)
    and not jumped.jumps_to(next, tolerances)
}

// The drive from one sighting to a later one, by their indexes. If it's a break, nothing is known
// to have been driven: one route ends at `start`, and the next begins at `end`.
pub data Leg { from: Size, to: Size, start: Spot, end: Spot, is_break: Bool }

// The same leg, in a list that has this many more sightings at its start.
pub fn Leg.shifted(self, count: Size) -> Leg {
  Leg { ..self, from: @from + count, to: @to + count }
}

// A way to reach a state from an earlier one. `start` is the earlier state's spot, turned around if
// the truck turned there. `cost` is that of the whole route so far.
data Arrival { layer: Size, state: Size, start: Spot, cost: F64, is_break: Bool = false }

fn Arrival.leg(self, to: Size, end: Spot) -> Leg {
  Leg { from: @layer, to, start: @start, end, is_break: @is_break }
}

// The cost is that of the best arrival, and is infinite until there is one, except in the first
// layer. Arrivals that are nearly as good are kept too.
data State { candidate: Candidate, cost: F64, arrivals: List<Arrival> = [] }

// A layer of states for each sighting, up to a long gap, a stuck tracker's jump or a run of
// sightings that are near no road.
pub type Lattice { layers: List<List<State>>, tolerances: Tolerances }

// Some route goes straight from one of these sightings to the other.
pub spec fn Lattice.joins(self, from: Int, to: Int) -> Bool {
  layer = @layers.get(to) else return false
  any state in layer { state.comes_from(from) }
}

// The second sighting is a later one, with no long gap since the first.
pub spec fn follows_closely(sightings: [Sighting], from: Int, to: Int, max_gap: Duration) -> Bool {
  0 <= from < to < sightings.size
    and sightings[to].period.start - sightings[from].period.end <= max_gap
}

pub fn Lattice.new(
  roads: RoadGraph,
  edit search: graph.Search,
  sightings: [Sighting],
  tolerances: Tolerances,
) -> Lattice {
  claim result.sighting_count() <= sightings.size
  claim every from: Size, to: Size {
    if result.joins(from, to) { follows_closely(sightings, from, to, tolerances.max_gap) }
  }

  var lattice = Lattice { layers: [], tolerances }, fitted = 0
  for at, sighting in sightings {
    invariant lattice.layers.size == at
    invariant every to, earlier in lattice.layers {
      every state in earlier {
        every arrival in state.arrivals {
          follows_closely(sightings, arrival.layer, to, tolerances.max_gap)
        }
      }
    }

    candidates: List<Candidate> = if sighting.is_wild {
      []
    } else {
      roads.candidates(sighting.point, tolerances.radius())
    }

    var layer = candidates.map(candidate => State {
      candidate,
      cost: if at == 0 { lattice.noise_cost(candidate) } else { F64.infinity() },
    })

    for from in reverse max(at - 1 - max_strays_in_a_row, 0)..at {
      invariant every state in layer {
        every arrival in state.arrivals {
          follows_closely(sightings, arrival.layer, at, tolerances.max_gap)
        }
      }

      elapsed = sighting.period.start - sightings[from].period.end
      if elapsed > tolerances.max_gap or was_stuck(sightings[from..], tolerances) { break }
      lattice.connect(roads, edit search, from, elapsed, edit layer)
      if lattice.break_after(from) is some(broken) {
        for edit state in layer {
          state.offer(Arrival { ..broken, cost: broken.cost + lattice.noise_cost(state.candidate) })
        }
      }
    }

    layer.retain(state => state.cost < F64.infinity())
    if not layer.is_empty() { fitted = at + 1 }
    if fitted == 0 or at - fitted >= max_strays_in_a_row { break }
    lattice.layers.push(layer)
  }

  lattice.layers.truncate(fitted)
  lattice
}

// How many of the sightings its legs run through. It's 0 if the first is near no road.
pub fn Lattice.sighting_count(self) -> Size { @layers.size }

fn Lattice.noise_cost(self, candidate: Candidate) -> F64 {
  0.5 * (candidate.distance / F64(@tolerances.gps_error)).powi(2)
}

// What it costs to skip the sightings between the layer `from` and the new one.
fn Lattice.strays_cost(self, from: Size) -> F64 { F64(@layers.size - from - 1) * stray_cost }

// The cheapest way to end a route at the layer `from`, and begin another at the new one.
fn Lattice.break_after(self, from: Size) -> Arrival? {
  index = try @layers[from].find_min_by(state => state.cost)
  source = @layers[from][index]
  cost = source.cost + @strays_cost(from) + break_cost
  Arrival { layer: from, state: index, start: source.candidate.spot, cost, is_break: true }
}

// Tries each way from the layer `from` to the new one.
fn Lattice.connect(
  self,
  roads: RoadGraph,
  edit search: graph.Search,
  from: Size,
  elapsed: Duration,
  edit layer: [State],
) {
  claim every at, state in layer {
    every arrival in state.arrivals {
      arrival.layer == from or (old layer)[at].comes_from(arrival.layer)
    }
  }

  detour_unit = F64(@tolerances.gps_error) + detour_speed * elapsed.float_seconds()
  targets = layer.map(state => state.candidate.spot)
  for index, source in @layers[from] {
    straight = layer.map(state => source.candidate.point.distance(state.candidate.point))
    farthest = straight.max() else return
    limit = min(farthest + max_detour_cost * detour_unit, @tolerances.reach(elapsed))
    for turns in 0..=1 {
      spot = source.candidate.spot
      start = if turns == 0 { spot } else { roads.turned(spot) else continue }
      so_far = source.cost + @strays_cost(from) + F64(turns) * u_turn_cost
      if not layer.any(state => state.would_keep(so_far + @noise_cost(state.candidate))) {
        continue
      }

      for at, found in roads.distances(edit search, start, targets, geo.rounded(limit)) {
        distance = found else continue
        detour_cost = (F64(distance.length) - straight[at]).abs() / detour_unit
        cost = so_far
          + detour_cost
          + F64(distance.corners) * corner_cost
          + @noise_cost(layer[at].candidate)
        layer[at].offer(Arrival { layer: from, state: index, start, cost })
      }
    }
  }
}

spec fn State.comes_from(self, layer: Int) -> Bool {
  any arrival in @arrivals { arrival.layer == layer }
}

fn State.would_keep(self, cost: F64) -> Bool { cost <= @cost + rival_margin }

fn State.offer(edit self, arrival: Arrival) {
  claim every each in @arrivals {
    each.layer == arrival.layer or (old self).comes_from(each.layer)
  }

  if not @would_keep(arrival.cost) { return }
  best = min(@cost, arrival.cost)
  @cost = best
  @arrivals.retain(each => each.cost <= best + rival_margin)
  @arrivals.push(arrival)
}

// The legs of the likeliest route, in order.
pub fn Lattice.best_legs(self) -> List<Leg> {
  require @layers.size > 0
  claim every leg in result { @joins(leg.from, leg.to) }
  claim every at in 1..result.size { result[at - 1].to == result[at].from }

  var legs = List<Leg>(), to = @layers.size - 1
  var index = @layers[to].find_min_by(state => state.cost) else panic("the last layer was reached")
  while @layers[to][index].arrivals.min_by(each => each.cost) is some(arrival) {
    invariant legs.is_empty() or legs[legs.size - 1].from == to
    invariant every at in 1..legs.size { legs[at].to == legs[at - 1].from }
    invariant every leg in legs { @joins(leg.from, leg.to) }

    legs.push(arrival.leg(to, @layers[to][index].candidate.spot))
    (to, index) = (arrival.layer, arrival.state)
  }

  legs.reversed()
}

// The legs of every route that can't be ruled out, including the likeliest, without their breaks.
pub fn Lattice.plausible_legs(self) -> List<Leg> {
  require @layers.size > 0

  // A state's regret is how much more the best route through it costs than the best of all.
  var regrets = @layers.map(layer => List.filled(layer.size, F64.infinity()))
  last_costs = @layers[@layers.size - 1].map(state => state.cost)
  best = last_costs.min() else panic("the last layer was reached")
  regrets[@layers.size - 1] = last_costs.map(cost => cost - best)

  var legs = List<Leg>()
  for to, layer in reverse @layers {
    for index, state in layer {
      for arrival in state.arrivals {
        regret = regrets[to][index] + arrival.cost - state.cost
        if regret > rival_margin { continue }
        edit earlier = regrets[arrival.layer][arrival.state]
        earlier = min(earlier, regret)
        if not arrival.is_break { legs.push(arrival.leg(to, state.candidate.spot)) }
      }
    }
  }

  legs
}
