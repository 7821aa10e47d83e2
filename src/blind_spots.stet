// Besides a long gap, these are the ways that a truck can plow a stretch without its route showing
// it.
import ./gaps
import ./geo { Point }
import ./network { Direction, Road }
import ./period { Period }
import ./positions { Blade, blade_throughout }
import ./spans { Span }
import ./tolerances { Tolerances }
import ./trail { Trail }

// How many meters a road may be from where the map draws it.
const max_map_error = 500.0

// In meters a second, which is 50 km/h.
const plowing_speed = 13.9

// A truck's real way may be this much longer than its pace suggests, since that is measured in
// straight lines.
const winding = 1.5

// Returns a time in the window when the truck may have been on this stretch, but its positions fit
// no route. Positions that are off the map and far away still show that it was somewhere else.
pub fn lost_near(
  trail: Trail,
  road: Road,
  span: Span,
  window: Period,
  tolerances: Tolerances,
) -> Moment? {
  stretch = road.points_of(span)
  for each in trail.breaks {
    (from, to) = (each.from, each.to)
    between = Period { start: from.period.end, end: to.period.start }
    reach = tolerances.reach(between.duration())

    // After an impossible jump neither side can be trusted, however long the truck seemed to stand
    // there. A stuck tracker repeats its last position.
    if from.point.distance(to.point) > reach + tolerances.radius()
        and window.overlaps(Period { start: from.period.start, end: to.period.end }) {
      return between.start
    }

    if not window.overlaps(between) { continue }
    nearest = min(distance_to(stretch, from.point), distance_to(stretch, to.point))
    if nearest <= max_map_error + reach / 2.0 { return between.start }
  }

  stray = try trail.strays.first_where(each => {
    window.overlaps(each.period) and distance_to(stretch, each.point) <= tolerances.radius()
  })

  stray.period.start
}

fn distance_to(stretch: [Point], point: Point) -> F64 {
  var nearest = F64.infinity()
  for at in 1..stretch.size {
    (start, end) = (stretch[at - 1], stretch[at])
    nearest = min(nearest, point.distance(start.toward(end, point.share_along(start, end))))
  }

  nearest
}

// Whether the truck had time to drive the whole stretch between two positions in a row, as it can
// with a cul-de-sac, the tip of a dead end or the other way around a block. Only pairs whose
// blade state passes `counts` are tried.
pub fn fits_between_positions(
  trail: Trail,
  road: Road,
  span: Span,
  direction: Direction?,
  window: Period,
  tolerances: Tolerances,
  counts: fn(Blade) -> Bool,
) -> Bool {
  positions = gaps.around(trail.positions, window)
  var hops = List<Hop>(), pace = 0.0
  for at in 1..positions.size {
    (from, to) = (positions[at - 1], positions[at])
    if not 0s < to.time - from.time <= tolerances.max_gap { continue }
    hop = Hop { from: from.point, to: to.point, seconds: (to.time - from.time).float_seconds() }
    if counts(blade_throughout([from, to])) { hops.push(hop) }
    pace = max(pace, min(hop.length() / hop.seconds, plowing_speed))
  }

  (low, high) = (road.point_at(span.low), road.point_at(span.high))
  hops.any(hop => {
    budget = winding * max(pace * hop.seconds, hop.length()) + tolerances.length_error()
    spare = budget - F64(span.length())
    (direction != :backward and hop.from.distance(low) + high.distance(hop.to) <= spare)
      or (direction != :forward and hop.from.distance(high) + low.distance(hop.to) <= spare)
  })
}

data Hop { from: Point, to: Point, seconds: F64 }

fn Hop.length(self) -> F64 { @from.distance(@to) }
