// Besides a long gap, these are the ways that a truck can plow a stretch without its route showing
// it.
import ./gaps
import ./geo { Point }
import ./network { Direction, Road }
import ./period { Period }
import ./positions { Blade, Position, blade_throughout }
import ./spans { Span }
import ./tolerances { Tolerances }
import ./trail { Trail }

// How many meters a road may be from where the map draws it.
const max_map_error = 500.0

// In meters a second, which is 50 km/h.
const plowing_speed = 13.9

// A truck's real way may be this much longer than its pace suggests, since that is measured in
// straight lines.
const winding = 1.5

// Returns a time in the window when the truck may have been on this stretch, but its positions fit
// no route. Positions that are off the map and far away still show that it was somewhere else.
pub fn lost_near(
  trail: Trail,
  road: Road,
  span: Span,
  window: Period,
  tolerances: Tolerances,
) -> Moment? {
  stretch = road.points_of(span)
  for each in trail.breaks {
    (from, to) = (each.from, each.to)
    between = Period { start: from.period.end, end: to.period.start }

    // After an impossible jump neither side can be trusted, however long the truck seemed to stand
    // there. A stuck tracker repeats its last position.
    if from.jumps_to(to, tolerances)
        and window.overlaps(Period { start: from.period.start, end: to.period.end }) {
      return between.start
    }

    if not window.overlaps(between) { continue }
    reach = tolerances.reach(between.duration())
    nearest = min(distance_to(stretch, from.point), distance_to(stretch, to.point))
    if nearest <= max_map_error + reach / 2.0 { return between.start }
  }

  // Of positions that have one time and are far apart, a route goes through only one.
  for tied in gaps.around(trail.positions, window).chunks_by(each => each.time) {
    if tied.any(each => each.point.distance(tied[0].point) > tolerances.radius())
        and tied.any(each => distance_to(stretch, each.point) <= tolerances.radius()) {
      return tied[0].time
    }
  }

  stray = try trail.strays.first_where(each => {
    window.overlaps(each.period) and distance_to(stretch, each.point) <= tolerances.radius()
  })

  stray.period.start
}

fn distance_to(stretch: [Point], point: Point) -> F64 {
  var nearest = F64.infinity()
  for at in 1..stretch.size {
    (start, end) = (stretch[at - 1], stretch[at])
    nearest = min(nearest, point.distance(start.toward(end, point.share_along(start, end))))
  }

  nearest
}

// Whether the truck had time to drive the whole stretch between two positions in a row, as it can
// with a cul-de-sac, the tip of a dead end or the other way around a block. Only pairs whose
// blade state passes `counts` are tried.
pub fn fits_between_positions(
  hops: [Hop],
  road: Road,
  span: Span,
  direction: Direction?,
  tolerances: Tolerances,
  counts: fn(Blade) -> Bool,
) -> Bool {
  fastest = hops.map(hop => hop.length() / hop.elapsed().float_seconds()).max() else return false
  pace = min(fastest, plowing_speed)
  (low, high) = (road.point_at(span.low), road.point_at(span.high))
  hops.any(hop => {
    if not counts(hop.blade()) { return false }
    budget = winding * max(pace * hop.elapsed().float_seconds(), hop.length())
      + F64(tolerances.length_error())
    spare = budget - F64(span.length())
    (from, to) = (hop.from.point, hop.to.point)
    (direction != :backward and from.distance(low) + high.distance(to) <= spare)
      or (direction != :forward and from.distance(high) + low.distance(to) <= spare)
  })
}

// Whether the truck could have plowed over halfway around a ring between two positions. Those look
// like a shorter drive the other way, so the route can't say which way it went, or how often.
pub fn could_circle(hops: [Hop], road: Road, tolerances: Tolerances) -> Bool {
  if not road.is_ring() { return false }
  ring = road.points_of(Span { low: 0, high: road.length })
  hops.any(hop => {
    hop.blade() is not :up
      and hop.length() > tolerances.radius()
      and 2.0 * plowing_speed * hop.elapsed().float_seconds() > F64(road.length)
      and [hop.from, hop.to].any(each => distance_to(ring, each.point) <= tolerances.radius())
  })
}

pub data Hop { from: Position, to: Position }

fn Hop.length(self) -> F64 { @from.point.distance(@to.point) }

fn Hop.elapsed(self) -> Duration { @to.time - @from.time }

fn Hop.blade(self) -> Blade { blade_throughout([@from, @to]) }

// Hops in which a truck could have gone that far, and those in which none could.
pub data Hops { drives: List<Hop> = [], jumps: List<Hop> = [] }

pub fn Hops.all(self) -> List<Hop> { @drives + @jumps }

fn Hops.add(edit self, hop: Hop, tolerances: Tolerances) {
  if not 0s < hop.elapsed() <= tolerances.max_gap { return }
  if tolerances.is_jump(hop.length(), hop.elapsed()) { @jumps.push(hop) } else { @drives.push(hop) }
}

// Each pair of positions in a row, and the pair around each stray, since a stray says nothing. Long
// gaps are left out.
pub fn hops_during(trail: Trail, window: Period, tolerances: Tolerances) -> Hops {
  positions = gaps.around(trail.positions, window)
  var hops = Hops {}
  for at in 1..positions.size {
    hops.add(Hop { from: positions[at - 1], to: positions[at] }, tolerances)
  }

  for stray in trail.strays {
    if not window.overlaps(stray.period) { continue }
    around = Hop { from: trail.positions[stray.first - 1], to: trail.positions[stray.last + 1] }
    hops.add(around, tolerances)
  }

  hops
}
