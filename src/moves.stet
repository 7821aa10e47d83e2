// Turns a leg between two sightings into moves along roads, each with its times and its blade.
import graph
import ./geo
import ./lattice { Leg }
import ./period { Period, share_grows, share_of }
import ./positions { Blade, Position, blade_throughout }
import ./road_graph { RoadGraph }
import ./route { Move, cut_at, is_driven_during }
import ./sightings { Sighting }
import ./tolerances { Tolerances }

// The moves along a leg, timed as if the truck kept a steady speed. Those of no length are kept,
// since a connector that rounds to 0 meters may be all that joins two roads.
pub fn moves_of(
  roads: RoadGraph,
  edit search: graph.Search,
  positions: [Position],
  sightings: [Sighting],
  leg: Leg,
  tolerances: Tolerances,
) -> List<Move> {
  spec before = sightings[leg.from]
  spec after = sightings[leg.to]
  claim if before.period.end <= after.period.start {
    is_driven_during(result, before.period.end, after.period.start)
  }

  claim every move in result {
    move.blade is not :down or every at, position in positions {
      if before.last <= at <= after.first { position.blade is :down }
    }
  }

  (from, to) = (sightings[leg.from], sightings[leg.to])
  whole = Period { start: from.period.end, end: to.period.start }

  way = roads.way(edit search, leg.start, leg.end) else panic("the lattice found this way")
  settled = blade_settles_after(positions[from.first..=from.last])
  steps = cut_at(way, settled)
  length = steps.sum(step => step.span().length())
  blade = blade_along(leg, length, positions, sightings, tolerances)

  is_seen_on_road = steps.all(step => step.road == steps[0].road)
  var moves = List<Move>(), driven = 0, start = whole.start
  for step in steps {
    invariant driven >= 0 and every move in moves { move.blade == blade or move.blade is :unsure }
    invariant if whole.start <= whole.end {
      is_driven_during(moves, whole.start, start)
        and start <= whole.end
        and (start - whole.start).micros() == share_of(whole.duration().micros(), driven, length)
    }

    proof share_grows(whole.duration().micros(), driven, driven + step.span().length(), length)
    is_settled = driven >= settled
    driven += step.span().length()
    end = whole.moment_at(driven, length)
    moves.push(Move {
      step,
      period: Period { start, end },
      blade: if is_settled { blade } else { :unsure },
      is_seen_on_road,
    })

    start = end
  }

  moves
}

// The blade along a leg of `length` meters. It's unsure if the truck may not have driven that way.
fn blade_along(
  leg: Leg,
  length: Int,
  positions: [Position],
  sightings: [Sighting],
  tolerances: Tolerances,
) -> Blade {
  (from, to) = (sightings[leg.from], sightings[leg.to])

  // One stray position is noise. With more, the truck may really have been off this road.
  strays = to.first - from.last - 1
  if strays > 1 { return :unsure }

  // It was parked around a wild one, though noise can make that look like a lap of one-way roads.
  skips_wild = sightings[leg.from + 1].is_wild
  if skips_wild and length > tolerances.length_error() { return :unsure }

  blade_between(positions, from, to)
}

// Any position with the time of either end may have come between the two sightings.
fn blade_between(positions: [Position], from: Sighting, to: Sighting) -> Blade {
  first = from.first
    + positions[from.first..from.last].partition_point(each => each.time < from.period.end)
  last = to.first
    + positions[to.first + 1..=to.last].partition_point(each => each.time <= to.period.start)
  blade_throughout(positions[first..=last])
}

// How many meters from a sighting's first position the blade took the state that it has at the
// last. A leg starts at the first, and the truck may have been creeping on since then.
fn blade_settles_after(run: [Position]) -> Int {
  last = run[run.size - 1]
  changed = run.last_where(each => each.blade != last.blade) else return 0
  settled = run.first_where(each => each.time > changed.time) else last
  geo.rounded(run[0].point.distance(settled.point))
}
