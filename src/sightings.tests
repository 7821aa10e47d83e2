import ./audit { audited, main_claim, watched }
import ./fixtures { claim_on, on_main, seconds }
import ./spans

test "a tracker that gives its times in whole minutes doesn't turn one drive into two" {
  driven = watched(List.filled_by(49, at => on_main(at / 12 * 60, 60 * at)))

  // The order of positions with one time says nothing, and here it's the wrong one.
  positions = driven.sorted_by(each => (each.time, -each.point.x))
  backward = claim_on("main", 0, 2400, seconds(0, 240), :backward, id: "C3")
  findings = audited(positions, [main_claim(), main_claim("C2"), backward]).findings
  expect findings.map(each => each.supported) == [2400, 0, 0]
}

// The truck reports every `interval` seconds, by a clock that only moves every `tick` seconds.
// `order` shuffles the positions that have one time.
data CoarseTracker { speed: Speed, interval: Interval, tick: Tick, order: u16 }
type Speed = Int where 5 <= it <= 15
type Interval = Int where 1 <= it <= 20
type Tick = Int where 1 <= it <= 60

test "however coarse a tracker's clock is, a drive supports just what it plowed" (
  tracker: CoarseTracker,
  lift: u16,
) {
  CoarseTracker { speed, interval, tick, order } = tracker
  stride = speed * interval
  count = 2400 / stride + 1
  var driven = List.filled_by(count, at => on_main(at * interval / tick * tick, at * stride))
  lifted = Int(lift) % count
  driven[lifted].blade = :up
  positions =
    watched(driven).sorted_by(each => (each.time, each.point.x.bits() *% u64(order) % 101))

  honest = claim_on("main", 0, (count - 1) * stride, seconds(0, 2400 / speed))
  result = audited(positions, [honest])
  expect result.findings[0].contradicted == 0
  expect result.passes.all(pass => pass.direction is :forward)

  // No meter is plowed twice, and none where the blade was seen up.
  plowed = result.passes.flat_map(pass => pass.plowed)
  expect spans.total(plowed) == spans.total(spans.inside([honest.span], plowed))
  expect not plowed.any(span => span.low < lifted * stride < span.high)

  // Only what's near the lift, and the two ends, may go unseen.
  expect result.findings[0].supported >= 2400 - 8 * (speed * (tick + interval) + 50)
}
