import server/scenarios
import ./equator { flat_rate, plowing_before, times, two_roads }
import ./fixtures { claim_on, road_id, seconds }
import ./main { printed, storm }
import ./spans { Span }
import ./unclaimed { Unclaimed }
import ./verdicts { Finding, Verdict }

const hour = 3600

fn row() -> Claim { claim_on("main", 1000, 2000, seconds(0, 100)) }

// T1 plows the row's stretch, in the 100 seconds from `start`.
fn pass_at(start: Int) -> Pass {
  Pass {
    truck: "T1",
    road: road_id("main"),
    direction: :forward,
    period: seconds(start, start + 100),
    plowed: [Span { low: 1000, high: 2000 }],
  }
}

// An audit that contradicts this many rows, and lists every pass as unclaimed.
fn contradicting(rows: Size, passes: [Pass]) -> Audit {
  finding = Finding {
    verdict: :contradicted,
    supported: 0,
    contradicted: 1000,
    unchecked: 0,
    passes: [],
    reasons: [],
  }

  Audit {
    passes,
    findings: List.filled(rows, finding),
    unclaimed: List.filled_by(passes.size, pass => Unclaimed { pass, plowed: passes[pass].plowed }),
  }
}

fn chosen_from(
  passes: [Pass],
  claims: [Claim] = [row()],
  tolerances: Tolerances = Tolerances {},
) -> List<Size?> {
  choose(claims, contradicting(claims.size, passes), tolerances)
}

test "a pass stands in from up to two hours before or after, whatever the slack" {
  (side, tolerances) = (each(-1, 1), Tolerances { slack: each(0s, 5m, 3h) })
  expect chosen_from([pass_at(side * (2 * hour + 100))], [row()], tolerances) == [0]
  expect chosen_from([pass_at(side * (2 * hour + 101))], [row()], tolerances) == [none]
}

test "a pass by another truck, on another road or the other way doesn't stand in" {
  pass = pass_at(hour)
  passes = [
    Pass { ..pass, truck: "T2" },
    Pass { ..pass, road: road_id("north") },
    Pass { ..pass, direction: :backward },
  ]
  either_way = claim_on("main", 1000, 2000, seconds(0, 100), none)
  expect chosen_from(passes, [row(), either_way]) == [none, 2]
}

test "a pass has to plow enough of the claim's own stretch, by itself" {
  plowing = [1799, 1800].map(high => Pass { ..pass_at(hour), plowed: [Span { low: 0, high }] })
  rest = Pass { ..pass_at(hour + 300), plowed: [Span { low: 1799, high: 3000 }] }
  expect chosen_from(plowing) == [1]
  expect chosen_from([plowing[0], rest]) == [none]
  expect chosen_from([plowing[0], rest], [row()], Tolerances { enough: 79 }) == [0]
}

test "each claim takes the nearest free pass, and the earlier on a tie" {
  passes = [hour, -2 * hour, -hour, hour / 2].map(pass_at)
  expect chosen_from(passes, List.filled(5, row())) == [3, 2, 0, 1, none]
}

test "an earlier row chooses first, though the pass is nearer to a later one" {
  nearer = Claim { ..row(), period: seconds(hour / 2, hour / 2 + 100) }
  expect chosen_from([pass_at(hour)], [row(), nearer]) == [0, none]
}

test "only a contradicted claim takes a pass" {
  var found = contradicting(2, [pass_at(hour)])
  found.findings[0].verdict = each(Verdict.supported, Verdict.partial, Verdict.uncheckable)
  expect choose([row(), row()], found, Tolerances {}) == [none, 0]
}

test "a pass doesn't stand in if it supports a claim elsewhere, or isn't listed" {
  var found = contradicting(2, [hour / 2, hour, 2 * hour].map(pass_at))
  found.findings[1] = Finding { ..found.findings[1], verdict: :supported, passes: [0] }
  found.unclaimed.remove(1)
  expect choose([row(), row()], found, Tolerances {}) == [2, none]
}

test "a row with the wrong times is held, but not its copy or one that's over two hours off"
    with scenarios {
  logs = [plowing_before("T", 24), plowing_before("U", 119)]
  claims: List<Text> = [
    "a,Acme,T,Main,west,,,{times(1800, 2100)}",
    "b,Acme,T,Main,east,,,{times(1800, 2100)}",
    "c,Acme,T,Main,east,,,{times(1800, 2100)}",
    "d,Acme,U,Main,east,,,{times(7560, 7800)}",
  ]
  expect storm(two_roads(), logs, claims, flat_rate).settle() == printed([
    "Payments",
    "Claim  Contractor  Verdict        Rate   Price   Pay    Hold  Refuse",
    "a      Acme        contradicted  40.00  120.00  0.00    0.00  120.00",
    "b      Acme        contradicted  40.00  120.00  0.00  120.00    0.00",
    "c      Acme        contradicted  40.00  120.00  0.00    0.00  120.00",
    "d      Acme        contradicted  40.00  120.00  0.00    0.00  120.00",
    "",
    "Notes",
    "Claim  Note",
    "a      the truck's route leaves out a claimed stretch",
    "b      the truck's route leaves out a claimed stretch",
    "b      may be the unclaimed pass at 2027-01-05T00:00:00Z",
    "c      the truck's route leaves out a claimed stretch",
    "d      the truck's route leaves out a claimed stretch",
    "",
    "Totals",
    "Contractor   Price   Pay    Hold  Refuse",
    "Acme        480.00  0.00  120.00  360.00",
    "",
    "4 claims: pay 0.00, hold 120.00, refuse 360.00.",
  ])
}
