// Tells a parked truck's wild position from a quick trip, such as up a dead end and back.
import ./geo { Point }
import ./positions { Position }
import ./tolerances { Tolerances }

const min_standing = 1m

// Whether the truck stands in one spot for a minute at the end of `before` and at the start of
// `after`. A lone position between the two is then wild, even if it could have been driven to.
pub fn stands_around(before: [Position], after: [Position], tolerances: Tolerances) -> Bool {
  (some(last), some(next)) = (before.last(), after.first()) else return false
  if next.time - last.time > tolerances.max_gap { return false }
  from = before.find_last_where(each => last.time - each.time >= min_standing) else return false
  earlier = spot_of(before[from..], tolerances) else return false
  to = after.find_where(each => each.time - next.time >= min_standing) else return false
  later = spot_of(after[..=to], tolerances) else return false
  earlier.distance(later) <= tolerances.radius()
}

// Where the truck stood throughout these positions, if it did. It's their middle, since any one of
// them may be far enough out that noise puts another beyond the radius.
fn spot_of(positions: [Position], tolerances: Tolerances) -> Point? {
  var middle = positions[0].point
  for at in 1..positions.size {
    if positions[at].time - positions[at - 1].time > tolerances.max_gap { return none }
    middle = middle.toward(positions[at].point, 1.0 / F64(at + 1))
  }

  if positions.all(each => each.point.distance(middle) <= tolerances.radius()) {
    middle
  } else {
    none
  }
}
