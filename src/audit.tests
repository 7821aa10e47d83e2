// Helpers for the tests that audit a drive through the town, and the simplest such tests. Those of
// each rule are beside the module that has the rule.
import ./fixtures { claim_on, drive, seconds, town, trails_of }
import ./positions { Blade, Position }
import ./verdicts { Verdict }

// Drives east along Main from 0 to 2400, in four minutes.
pub fn along_main(blade: Blade = :down) -> List<Position> {
  drive(blade, List.filled_by(9, at => (300 * at, 0)))
}

// Has the truck stand, with its tracker on, for 20 minutes before and after a drive.
pub fn watched(positions: [Position]) -> List<Position> {
  (first, last) = (positions[0], positions[positions.size - 1])
  List.filled_by(20, at => Position { ..first, time: first.time - 1m * (20 - at) })
    + positions
    + List.filled_by(20, at => Position { ..last, time: last.time + 1m * (at + 1) })
}

pub fn main_claim(id: Str = "C1") -> Claim { claim_on("main", 0, 2400, seconds(0, 240), id: id) }

pub fn audited(positions: [Position], claims: [Claim] = [main_claim()]) -> Audit {
  audit(town(), trails_of(positions), claims, Tolerances {})
}

pub fn outcome(finding: Finding) -> (Verdict, Int, Int, Int) {
  (finding.verdict, finding.supported, finding.contradicted, finding.unchecked)
}

test "a pass supports its claim, and a second claim for it is contradicted" {
  result = audited(watched(along_main()), [main_claim(), main_claim("C2")])
  expect outcome(result.findings[0]) == (:supported, 2400, 0, 0)
  expect outcome(result.findings[1]) == (:contradicted, 0, 2400, 0)
  expect result.findings[1].reasons == [:already_billed(:id("C1"))]
  expect result.unclaimed.is_empty()
}

test "a claim for the wrong road, direction or time is contradicted, and the work is unclaimed" {
  billed = each(
    claim_on("frontage", 0, 2000, seconds(0, 240)),
    claim_on("main", 0, 2000, seconds(0, 240), :backward),
    claim_on("main", 0, 2000, seconds(600, 840)),
  )
  result = audited(watched(along_main()), [billed])
  expect outcome(result.findings[0]) == (:contradicted, 0, 2000, 0)
  expect result.unclaimed == [Unclaimed { pass: 0, plowed: [Span { low: 0, high: 2400 }] }]
}
