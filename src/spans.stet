// Stretches of one road, in whole meters from the road's first point.

// The meters from `low` up to, but not including, `high`.
pub data Span { low: Size, high: Size } where low <= high

pub fn Span.length(self) -> Size { @high - @low }

pub fn Span.overlaps(self, other: Span) -> Bool { max(@low, other.low) < min(@high, other.high) }

pub spec fn covers(spans: [Span], meter: Int) -> Bool {
  any span in spans { span.low <= meter < span.high }
}

pub spec fn times_covered(spans: [Span], meter: Int) -> Int {
  spans.count(span => span.low <= meter < span.high)
}

pub spec fn length_of(spans: [Span]) -> Int { spans.sum(span => span.high - span.low) }

pub fn total(spans: [Span]) -> Int {
  claim result == length_of(spans) and result >= 0

  spans.sum(span => span.high - span.low)
}

// The parts of `spans` that aren't in any of `cuts`. The cuts may overlap, and be in any order.
pub fn outside(spans: [Span], cuts: [Span]) -> List<Span> {
  claim length_of(result) <= length_of(spans)
  claim every meter: Int {
    covers(result, meter) == (covers(spans, meter) and not covers(cuts, meter))
  }

  claim every meter: Int {
    times_covered(result, meter)
      == if covers(cuts, meter) { 0 } else { times_covered(spans, meter) }
  }

  var left = copy spans
  for at, cut in cuts {
    invariant every meter: Int {
      times_covered(left, meter)
        == if covers(cuts[..at], meter) { 0 } else { times_covered(spans, meter) }
    }

    left = outside_one(left, cut)
  }

  left
}

// The parts of `spans` that are in one of `others`.
pub fn inside(spans: [Span], others: [Span]) -> List<Span> {
  outside(spans, outside(spans, others))
}

fn outside_one(spans: [Span], cut: Span) -> List<Span> {
  claim length_of(result) <= length_of(spans)
  claim every meter: Int {
    covers(result, meter) == (covers(spans, meter) and not cut.low <= meter < cut.high)
  }

  claim every meter: Int {
    times_covered(result, meter)
      == if cut.low <= meter < cut.high { 0 } else { times_covered(spans, meter) }
  }

  if cut.length() == 0 { return copy spans }
  var left = List<Span>()
  for at, span in spans {
    invariant length_of(left) <= length_of(spans[..at])
    invariant every meter: Int {
      times_covered(left, meter)
        == if cut.low <= meter < cut.high { 0 } else { times_covered(spans[..at], meter) }
    }

    if span.low < cut.low {
      left.push(Span { low: span.low, high: min(span.high, cut.low) })
    }

    if cut.high < span.high {
      left.push(Span { low: max(span.low, cut.high), high: span.high })
    }
  }

  left
}

// Adding up the lengths of spans is the same as counting their meters one by one.
pub proof fn length_counts_meters(spans: [Span], low: Size, high: Size) {
  require every meter: Int { low <= meter < high or not covers(spans, meter) }
  claim length_of(spans) == range_list(low, high).sum(meter => times_covered(spans, meter))

  last = spans.last() else return
  rest = spans[..spans.size - 1]
  length_counts_meters(rest, low, high)
  prove last.low == last.high or (covers(spans, last.low) and covers(spans, last.high - 1))
  meters_between(last, low, high)
}

// No stretch holds more of the spans' meters than they have.
pub proof fn length_bounds_meters(spans: [Span], low: Size, high: Size) {
  claim range_list(low, high).count(meter => covers(spans, meter)) <= length_of(spans)

  last = spans.last() else return
  rest = spans[..spans.size - 1]
  length_bounds_meters(rest, low, high)
  meters_between(last, low, high)
  prove every meter: Int {
    covers(spans, meter) == (covers(rest, meter) or last.low <= meter < last.high)
  }
}

proof fn meters_between(span: Span, low: Size, high: Size) {
  decreases high
  claim range_list(low, high).sum(meter => Int(span.low <= meter < span.high))
    == max(min(high, span.high) - max(low, span.low), 0)

  if low < high { meters_between(span, low, high - 1) }
}

test "lengths agree with counting the meters one by one" (length: u8, ends: List<(u8, u8)>) {
  road = [Span { low: 0, high: length }]
  cuts = ends.map(((a, b)) => Span { low: min(a, b), high: max(a, b) })
  meters = List.filled_by(length, meter => meter)
  cut_meters = meters.count(meter => cuts.any(cut => cut.low <= meter < cut.high))
  expect total(inside(road, cuts)) == cut_meters
  expect total(outside(road, cuts)) == Int(length) - cut_meters
}

test "an empty cut doesn't split a span" {
  road = [Span { low: 0, high: 9 }]
  expect outside(road, [Span { low: 4, high: 4 }]) == road
}
