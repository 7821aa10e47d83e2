// Finds the blade-down passes in the trucks' routes.
import ./network { Direction, RoadId }
import ./period { Period }
import ./route { Move, Step }
import ./spans { Span }
import ./trail { Trail }

// One unbroken drive along a road. `plowed` is where the blade was down, and `period` is when.
// Lifting the blade on the way, as at a railroad crossing, doesn't make it two passes.
pub data Pass {
  truck: Text,
  road: RoadId,
  direction: Direction,
  period: Period,
  plowed: List<Span>,
}

// A longer pause starts a new pass, so that last night's work can't support this morning's claim.
const max_pause = 30m

pub fn find_all(trails: Map<Text, Trail>) -> List<Pass> {
  var found = List<Pass>()
  for truck, fitted in trails {
    for each in fitted.routes { found.append(find(truck, each.moves)) }
  }

  found
}

fn find(truck: Str, moves: [Move]) -> List<Pass> {
  var found = List<Pass>(), is_open = false
  for move in moves {
    step = move.step
    if found.last() is some(open) and open.is_ended_by(step) { is_open = false }
    if move.blade is not :down or step.start == step.end { continue }

    if is_open
        and edit found.last() is some(open)
        and move.period.start - open.period.end <= max_pause {
      open.extend(move)
    } else {
      found.push(Pass {
        truck,
        road: step.road,
        direction: step.direction,
        period: move.period,
        plowed: [step.span()],
      })

      is_open = true
    }
  }

  found
}

// On a ring, a pass carries on where the road's line ends and begins again, and ends after a lap.
fn Pass.is_ended_by(self, step: Step) -> Bool {
  step.road != @road
    or step.direction != @direction
    or @plowed.any(span => span.overlaps(step.span()))
}

fn Pass.extend(edit self, move: Move) {
  @period.end = move.period.end
  span = move.step.span()
  if edit @plowed.last() is some(last) and (last.high == span.low or last.low == span.high) {
    last = Span { low: min(last.low, span.low), high: max(last.high, span.high) }
  } else {
    @plowed.push(span)
  }
}
