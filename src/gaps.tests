import ./audit { along_main, audited, main_claim, outcome, watched }
import ./fixtures { at_second, drive, seconds }

fn gap_among(times: [Int]) -> Gap? {
  first_gap(times.flat_map(start => drive(:up, [(0, 0)], start)), seconds(100, 200), 60s)
}

test "a gap is long only if it is over the limit" {
  expect gap_among([90, 150, 210]) is none
  expect gap_among([90, 151, 210]) == Gap { after: at_second(90), before: at_second(151) }
}

test "the time before and after a trail is a gap" {
  expect gap_among([]) == Gap { after: none, before: none }
  expect gap_among([150, 210]) == Gap { after: none, before: at_second(150) }
  expect gap_among([90, 150]) == Gap { after: at_second(150), before: none }
  expect gap_among([5, 10]) == Gap { after: at_second(10), before: none }
}

test "a gap is found exactly when one touches the window" (drawn: List<u8>) {
  times = drawn.map(time => Int(time)).sorted()
  padded = [-1000] + times + [1000]
  expected = any at in 1..padded.size {
    padded[at] - padded[at - 1] > 60 and padded[at - 1] <= 200 and padded[at] >= 100
  }

  expect (gap_among(times) is not none) == expected
}

test "a gap at another time doesn't count" { expect gap_among([0, 99, 150, 201, 900]) is none }

test "a long gap in a pass is neither support nor contradiction" {
  positions = along_main()[..3] + drive(:down, [(1800, 0), (2100, 0), (2400, 0)], start: 300)
  finding = audited(watched(positions)).findings[0]
  expect outcome(finding) == (:partial, 1200, 0, 1200)
  expect finding.reasons == [:gap(Gap { after: at_second(60), before: at_second(300) })]
}

test "a claim that is mostly seen is only partial if a long gap hides the rest" {
  later = along_main()[4..].map(each => Position { ..each, time: each.time + 4m })
  expect outcome(audited(watched(along_main()[..4] + later)).findings[0])
    == (:partial, 2100, 0, 300)
}

test "a double bill with a gap of its own names both" {
  expect audited(along_main(), [main_claim(), main_claim("C2")]).findings[1].reasons
    == [:already_billed(:id("C1")), :gap(Gap { after: none, before: at_second(0) })]
}

test "a blade-up drive contradicts nothing if the truck could have come back unseen" {
  expect outcome(audited(watched(along_main(:up))).findings[0]) == (:contradicted, 0, 2400, 0)
  expect outcome(audited(along_main(:up)).findings[0]) == (:uncheckable, 0, 0, 2400)
}

test "a gap that cuts a slow pass short, after the claim's times, isn't held against it" {
  slow = drive(:down, List.filled_by(31, at => (60 * at, 0)))
  expect outcome(audited(watched(slow)[..20] + slow).findings[0]) == (:partial, 1800, 0, 600)
}
