// Finds the blade-down passes in the trucks' routes.
import ./network { Direction, RoadId }
import ./period { Period }
import ./route { Move, Route, Step }
import ./spans { Span, covers, times_covered }
import ./trail { Trail }

// One unbroken drive along a road. `plowed` is where the blade was down, and `period` is when.
// A short lift of the blade, as at a railroad crossing, doesn't make it two passes.
pub data Pass {
  truck: Text,
  road: RoadId,
  direction: Direction,
  period: Period,
  plowed: List<Span>,
}

// One meter of a road, driven one way.
pub spec data LaneMeter { road: RoadId, direction: Direction, offset: Int }

pub spec fn is_plowed_by_move(meter: LaneMeter, move: Move) -> Bool {
  step = move.step
  move.blade is :down
    and step.road == meter.road
    and step.direction == meter.direction
    and min(step.start, step.end) <= meter.offset < max(step.start, step.end)
}

// How many times a pass has this meter.
spec fn Pass.count_of(self, meter: LaneMeter) -> Int {
  if @road == meter.road and @direction == meter.direction {
    times_covered(@plowed, meter.offset)
  } else {
    0
  }
}

pub spec fn Pass.has_no_meter_twice(self) -> Bool {
  every offset: Int { times_covered(@plowed, offset) <= 1 }
}

// A blade-down move on the pass's road, in its direction and within its times.
pub spec fn Pass.may_hold(self, move: Move) -> Bool {
  move.blade is :down
    and move.step.road == @road
    and move.step.direction == @direction
    and @period.start <= move.period.start
    and move.period.end <= @period.end
}

// Each of the pass's meters is from one of these moves, and so are its start and its end.
pub spec fn Pass.is_made_of(self, moves: [Move]) -> Bool {
  (every offset: Int {
    if covers(@plowed, offset) {
      any move in moves {
        @may_hold(move)
          and min(move.step.start, move.step.end) <= offset < max(move.step.start, move.step.end)
      }
    }
  })
    and (any move in moves { @may_hold(move) and move.period.start == @period.start })
    and any move in moves { @may_hold(move) and move.period.end == @period.end }
}

pub spec fn Pass.is_from(self, trails: Map<Text, Trail>) -> Bool {
  trail = trails.get(@truck) else return false
  any route in trail.routes { @is_made_of(route.moves) }
}

pub spec fn times_in_passes(passes: [Pass], truck: Text, meter: LaneMeter) -> Int {
  passes.sum(pass => if pass.truck == truck { pass.count_of(meter) } else { 0 })
}

spec fn times_in_routes(routes: [Route], meter: LaneMeter) -> Int {
  routes.sum(route => route.moves.count(move => is_plowed_by_move(meter, move)))
}

pub spec fn times_in_trails(trails: Map<Text, Trail>, truck: Text, meter: LaneMeter) -> Int {
  trail = trails.get(truck) else return 0
  times_in_routes(trail.routes, meter)
}

// A longer pause starts a new pass, so that last night's work can't support this morning's claim.
const max_pause = 30m

// So does going more meters than this, in one go, with the blade known to be up.
const max_lift = 500

pub fn find_all(trails: Map<Text, Trail>) -> List<Pass> {
  claim every pass in result { pass.is_from(trails) and pass.has_no_meter_twice() }
  claim every truck: Text, meter: LaneMeter {
    times_in_passes(result, truck, meter) == times_in_trails(trails, truck, meter)
  }

  var found = List<Pass>()
  for truck, fitted in trails {
    invariant every pass in found { pass.is_from(trails) and pass.has_no_meter_twice() }
    invariant every other: Text, meter: LaneMeter {
      times_in_passes(found, other, meter)
        == if _rest.has(other) { 0 } else { times_in_trails(trails, other, meter) }
    }

    spec before = found
    for at, each in fitted.routes {
      invariant every other: Text, meter: LaneMeter {
        times_in_passes(found, other, meter)
          == times_in_passes(before, other, meter)
            + if other == truck { times_in_routes(fitted.routes[..at], meter) } else { 0 }
      }

      found.append(find(truck, each))
    }
  }

  found
}

fn find(truck: Str, route: Route) -> List<Pass> {
  claim every pass in result {
    pass.truck == truck and pass.is_made_of(route.moves) and pass.has_no_meter_twice()
  }

  claim every other: Text, meter: LaneMeter {
    times_in_passes(result, other, meter)
      == if other == truck { route.moves.count(move => is_plowed_by_move(meter, move)) } else { 0 }
  }

  var found = List<Pass>(), is_open = false, lifted = 0
  for at, move in route.moves {
    invariant every pass in found {
      pass.truck == truck and pass.is_made_of(route.moves) and pass.has_no_meter_twice()
    }

    invariant every pass in found {
      every later in at..route.moves.size { pass.period.end <= route.moves[later].period.start }
    }

    invariant every other: Text, meter: LaneMeter {
      times_in_passes(found, other, meter)
        == if other == truck {
          route.moves[..at].count(move => is_plowed_by_move(meter, move))
        } else {
          0
        }
    }

    step = move.step
    lifted = if move.blade is :up { lifted + step.span().length() } else { 0 }
    if lifted > max_lift { is_open = false }

    var left = step.span()
    if is_open and edit found.last() is some(open) {
      is_open = not open.is_ended_by(step)
      if open.is_continued_by(move) {
        (this_lap, next_lap) = open.divide(step)
        if this_lap.length() > 0 { open.extend(this_lap, move.period.end) }
        left = next_lap
      }
    }

    if move.blade is :down and left.length() > 0 {
      found.push(Pass {
        truck,
        road: step.road,
        direction: step.direction,
        period: move.period,
        plowed: [left],
      })

      is_open = true
    }
  }

  found
}

// On a ring, a pass carries on where the road's line ends and begins again, and ends after a lap.
fn Pass.is_ended_by(self, step: Step) -> Bool {
  step.road != @road
    or step.direction != @direction
    or @plowed.any(span => span.overlaps(step.span()))
}

fn Pass.is_continued_by(self, move: Move) -> Bool {
  move.blade is :down
    and move.step.road == @road
    and move.step.direction == @direction
    and move.period.start - @period.end <= max_pause
}

// Divides a step where it first comes to a meter that the pass already has.
fn Pass.divide(self, step: Step) -> (Span, Span) {
  claim every offset: Int {
    Int(result.0.low <= offset < result.0.high) + Int(result.1.low <= offset < result.1.high)
      == Int(step.span().low <= offset < step.span().high)
  }

  claim every offset in result.0.low..result.0.high { not covers(@plowed, offset) }

  Span { low, high } = step.span()
  repeated = @plowed.filter(span => span.overlaps(step.span()))
  if step.direction is :forward {
    cut = repeated.map(span => max(span.low, low)).min() else high
    (Span { low, high: cut }, Span { low: cut, high })
  } else {
    cut = repeated.map(span => min(span.high, high)).max() else low
    (Span { low: cut, high }, Span { low, high: cut })
  }
}

fn Pass.extend(edit self, span: Span, end: Moment) {
  claim @truck == old @truck and @road == old @road and @direction == old @direction
  claim @period.start == old @period.start and @period.end == end
  claim every offset: Int {
    times_covered(@plowed, offset)
      == times_covered(old @plowed, offset) + Int(span.low <= offset < span.high)
  }

  @period.end = end
  if edit @plowed.last() is some(last) and (last.high == span.low or last.low == span.high) {
    last = Span { low: min(last.low, span.low), high: max(last.high, span.high) }
  } else {
    @plowed.push(span)
  }
}
