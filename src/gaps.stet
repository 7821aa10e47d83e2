// Finds the times when a truck's tracker was silent for too long to say what the truck did.
import ./period { Period }
import ./positions { Position }

// The times of the positions on either side. One is none if the trail starts or ends in the gap.
pub data Gap { after: Moment?, before: Moment? }

// Some stretch of time that touches the window is longer than `max_gap`, and has no position in it.
pub spec fn has_long_gap(positions: [Position], window: Period, max_gap: Duration) -> Bool {
  any quiet: Period {
    quiet.end - quiet.start > max_gap
      and quiet.start <= window.end
      and window.start <= quiet.end
      and every position in positions { not quiet.start < position.time < quiet.end }
  }
}

// The positions in a window, and the nearest one outside it at each end.
pub fn around(positions: [Position], window: Period) -> [Position] {
  from = max(positions.partition_point(each => each.time < window.start) - 1, 0)
  later = positions[from..]
  later.first_items(later.partition_point(each => each.time <= window.end) + 1)
}

pub fn first_gap(positions: [Position], window: Period, max_gap: Duration) -> Gap? {
  claim if has_long_gap(positions, window, max_gap) { result is not none }

  nearby = around(positions, window)
  first = nearby.first() else return Gap { after: none, before: none }
  if first.time >= window.start { return Gap { after: none, before: first.time } }

  var latest = first.time
  for position in nearby {
    invariant every quiet: Period {
      if quiet.end - quiet.start > max_gap and quiet.start < latest and window.start <= quiet.end {
        any seen in positions { quiet.start < seen.time < quiet.end }
      }
    }

    if position.time - latest > max_gap { return Gap { after: latest, before: position.time } }
    latest = position.time
  }

  if latest <= window.end { Gap { after: latest, before: none } } else { none }
}
