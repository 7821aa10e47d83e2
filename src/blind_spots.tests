import ./audit { audited, outcome, watched }
import ./fixtures { around_ring, at_second, claim_on, drive, road_id, seconds, town, trails_of }
import ./positions { Position }
import ./verdicts { Verdict }

fn is_lost_near(id: Str, positions: [Position], window: Period = seconds(0, 600)) -> Bool {
  road = town().roads[road_id(id)]
  lost_near(
    trails_of(positions)["T1"],
    road,
    Span { low: 0, high: road.length },
    window,
    Tolerances {},
  ) is not none
}

fn could_hide(id: Str, low: Size, high: Size, places: [(Int, Int)]) -> Bool {
  trail = trails_of(drive(:up, places))["T1"]
  fits_between_positions(
    hops_during(trail, seconds(0, 600), Tolerances {}).all(),
    town().roads[road_id(id)],
    Span { low, high },
    none,
    Tolerances {},
    _ => true,
  )
}

test "a truck that is off the map is lost only to the roads nearby" {
  expect is_lost_near("main", drive(:down, [(300, -80), (600, -80), (900, -80)]))
  expect not is_lost_near("main", drive(:down, [(300, -5000), (600, -5000), (900, -5000)]))
  expect not is_lost_near("main", drive(:down, [(300, -80), (600, -80)]), seconds(31, 600))
}

test "a truck that is parked in a yard isn't lost" {
  expect not is_lost_near("main", drive(:up, List.filled(20, (300, -80))))
}

test "a tracker that sticks and then jumps was lost all along" {
  expect is_lost_near("north", drive(:down, List.filled(60, (300, 0)) + [(2900, 0)]))
}

test "a stray position casts doubt only on the road that it is on" {
  positions = drive(:down, [(300, 0), (600, 0), (3500, 300), (1200, 0)])
  expect is_lost_near("island", positions)
  expect not is_lost_near("north", positions)
}

test "a truck that is in two places at once is lost to the roads at both" {
  positions = (
    drive(:down, [(300, 0), (600, 0)]) + drive(:down, [(300, 600), (600, 600)])
  ).sorted_by(each => each.time)
  expect is_lost_near("main", positions) and is_lost_near("north", positions)
  expect not is_lost_near("east", positions)
}

test "a cul-de-sac or the tip of a dead end can hide between positions" {
  expect could_hide("court", 0, 120, [(600, 600), (950, 600), (1050, 600)])
  expect could_hide("main", 2850, 3000, [(2550, 0), (2850, 0), (2850, 0), (2550, 0)])
}

test "a long road, a distant one or one beside a parked truck can't" {
  expect not could_hide("frontage", 0, 2000, [(600, 0), (900, 0), (1200, 0)])
  expect not could_hide("court", 0, 120, [(600, 0), (900, 0), (1200, 0)])
  expect not could_hide("court", 0, 120, [(950, 600), (950, 600)])
}

test "a stray position doesn't rule out a trip to the end of the road" {
  expect could_hide("main", 2700, 3000, [(2400, 0), (2700, 0), (2700, -400), (2700, 0), (2400, 0)])
}

test "a truck could circle a ring unseen only if it moves on it, with time for over half a lap" {
  (id, from, to, elapsed, expected) = each(
    ("ring", (0, 2000), (600, 2000), 87, true),
    ("ring", (0, 2000), (600, 2000), 86, false),
    ("ring", (0, 2000), (20, 2000), 120, false),
    ("ring", (0, 600), (600, 600), 120, false),
    ("north", (0, 600), (600, 600), 120, false),
  )
  trail = trails_of(drive(:down, [from]) + drive(:down, [to], start: elapsed))["T1"]
  hops = hops_during(trail, seconds(0, 600), Tolerances {}).all()
  expect could_circle(hops, town().roads[road_id(id)], Tolerances {}) == expected
}

test "sparse positions on a ring don't show that it was plowed the other way" {
  (blade, expected) = each((Blade.down, Verdict.uncheckable), (Blade.up, Verdict.contradicted))

  // Each is 1500 m on from the last, which looks like 900 m back.
  sparse = List.filled_by(4, at => {
    Position { ..around_ring(blade, 2)[5 * at], time: at_second(120 * at) }
  })

  billed = claim_on("ring", 0, 2400, seconds(0, 192))
  expect audited(watched(sparse), [billed]).findings[0].verdict == expected
}

test "a truck that drives beside the mapped road isn't accused" {
  finding = audited(watched(drive(:down, List.filled_by(9, at => (300 * at, -90))))).findings[0]
  expect outcome(finding) == (:uncheckable, 0, 0, 2400)
  expect finding.reasons == [:lost(at_second(0))]
}
