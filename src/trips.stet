// Tells the pieces of one trip along a stretch from those of the next.
//
// A side street, a dropout or a lifted blade breaks a trip into several passes. The truck may back
// up to finish a bit, so those can overlap near where it left off. Once it plows any other part of
// the stretch again, it's on another trip.
import ./passes { Pass }
import ./spans { Span }

// Divides `pieces`, which are indexes of `passes`, into trips. Up to `noise` meters mean nothing,
// and a piece that has no more of the stretch than that is left out.
pub fn find(pieces: [Size], passes: [Pass], stretch: Span, noise: Int) -> List<List<Size>> {
  in_order = pieces
    .filter(piece => spans.total(spans.inside(passes[piece].plowed, [stretch])) > noise)
    .sorted_by(piece => (passes[piece].period.start, piece))
  var trips = List<List<Size>>(), next = 0
  while next < in_order.size {
    trip = first_trip(in_order[next..], passes, stretch, noise)
    trips.push(trip)
    next += trip.size
  }

  trips
}

fn first_trip(pieces: [Size], passes: [Pass], stretch: Span, noise: Int) -> List<Size> {
  // A truck may back up over a quarter of the stretch. Two trips that overlap by no more than that
  // were too little seen for both to be supported.
  reach = stretch.length() / 4
  var plowed = List<Span>(), may_redo = List<Span>(), count = 1
  for at, piece in pieces {
    own = spans.inside(passes[piece].plowed, [stretch])

    // The last pieces may have added nothing, as when the next trip began where this one ended.
    if spans.total(spans.outside(spans.inside(own, plowed), may_redo)) > noise {
      return copy pieces[..count]
    }

    added = spans.outside(own, plowed)
    if spans.total(added) > noise {
      last = own[own.size - 1]
      left_off = if passes[piece].direction is :forward { last.high } else { last.low }
      may_redo = [Span { low: max(left_off - reach, 0), high: left_off + reach }]
      count = at + 1
    }

    plowed += added
  }

  copy pieces
}
