// Groups a truck's positions into sightings, which are what a route is fitted to.
import ./geo { Point }
import ./period { Period }
import ./positions { Position }
import ./tolerances { Tolerances }
import ./wild

// The positions from index `first` to `last`, which all put the truck at about one point. If it's
// wild, the truck was parked elsewhere, so no route goes through it.
pub data Sighting { first: Size, last: Size, point: Point, period: Period, is_wild: Bool = false }

// No truck could have gone from this sighting to the later one in the time between them. That time
// runs from this one's last position, which may be up to a radius from its point. So two sightings
// get that much more leeway than two positions do.
pub fn Sighting.jumps_to(self, later: Sighting, tolerances: Tolerances) -> Bool {
  elapsed = later.period.start - @period.end
  tolerances.is_jump(@point.distance(later.point), elapsed, leeway: tolerances.radius())
}

// Each sighting is a run of the positions, and has their times. The runs are in order.
pub spec fn are_runs_of(sightings: [Sighting], positions: [Position]) -> Bool {
  every at, each in sightings {
    each.first <= each.last < positions.size
      and each.period.start == positions[each.first].time
      and each.period.end == positions[each.last].time
      and every earlier in 0..at { sightings[earlier].last < each.first }
  }
}

// Groups positions that are too close together to show movement. Otherwise the noise around a
// parked truck would look like driving back and forth. Positions with one time are grouped too,
// however far apart they are, since nothing says in which order the truck passed them.
pub fn sightings_of(positions: [Position], tolerances: Tolerances) -> List<Sighting> {
  claim are_runs_of(result, positions)

  var sightings = List<Sighting>()
  for at, position in positions {
    if edit sightings.last() is some(open)
        and position.time - open.period.end <= tolerances.max_gap
        and (position.time == open.period.end
          or position.point.distance(open.point) <= tolerances.radius()) {
      open.last = at
      open.period.end = position.time
    } else {
      period = Period { start: position.time, end: position.time }
      sightings.push(Sighting { first: at, last: at, point: position.point, period })
    }
  }

  sightings.map(each => Sighting {
    ..each,
    is_wild: each.period.duration() == 0s
      and wild.stands_around(positions[..each.first], positions[each.last + 1..], tolerances),
  })
}
