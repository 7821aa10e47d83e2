import server/scenarios
import ./audit { along_main, audited, outcome, watched }
import ./fixtures { claim_on, seconds }
import ./main { example, example_claims }

test "with no claims, all the work is unclaimed" with scenarios {
  files = example().replacing("claims", example_claims.lines()[0])
  expect files.audit().stdout.ends_with("5 passes have unclaimed work.\n")
}

test "work beyond a claim's stretch is unclaimed, and adds nothing to the claim" {
  result = audited(along_main(), [claim_on("main", 500, 1500, seconds(0, 240))])
  expect outcome(result.findings[0]) == (:supported, 1000, 0, 0)
  expect result.unclaimed[0].plowed == [Span { low: 0, high: 500 }, Span { low: 1500, high: 2400 }]
}

test "the second half of a pass that is billed in two rows is neither supported nor contradicted" {
  halves = [
    claim_on("main", 0, 1200, seconds(0, 120)),
    claim_on("main", 1200, 2400, seconds(120, 240), id: "C2"),
  ]
  finding = audited(watched(along_main()), halves).findings[1]
  expect outcome(finding) == (:uncheckable, 0, 0, 1200)
  expect finding.reasons == [:shared_pass(:id("C1"))]
}
