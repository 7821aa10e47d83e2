import ./audit { along_main, audited, main_claim, outcome, watched }
import ./fixtures { claim_on, drive, on_main, seconds }

test "a blade that is lifted halfway makes a claim partial" {
  positions = along_main()[..5] + along_main(:up)[5..]
  expect outcome(audited(watched(positions)).findings[0]) == (:partial, 1200, 900, 300)
}

test "a blade that is mostly up doesn't support a claim, however close the positions are" {
  // There's a position every 9 m, and the blade is down between just one pair in six.
  positions =
    List.filled_by(271, at => on_main(at, 9 * at, if at % 6 is 0 | 5 { :down } else { :up }))
  expect outcome(audited(watched(positions)).findings[0]) == (:partial, 396, 0, 2004)
}

test "a claim is supported if enough is seen and the rest may have been plowed" {
  positions = watched(along_main()[..8] + along_main(:up)[8..])
  for (low, expected) in [(900, Verdict.supported), (901, Verdict.partial)] {
    finding = audited(positions, [claim_on("main", low, 2400, seconds(0, 240))]).findings[0]
    expect outcome(finding) == (expected, 2100 - low, 0, 300)
  }
}

test "a stretch that is left out makes a claim partial, unless noise could account for it" {
  claims = [2500, 2501].map(high => claim_on("main", 0, high, seconds(0, 240)))

  // The truck is too slow to have plowed the rest between two positions.
  slow = drive(:down, List.filled_by(41, at => (60 * at, 0)))
  positions = watched(slow + drive(:up, [(2400, 0), (2460, 0), (2520, 0)], start: 1230))
  expect outcome(audited(positions, claims[..1]).findings[0]) == (:supported, 2400, 0, 100)
  expect outcome(audited(positions, claims[1..]).findings[0]) == (:partial, 2400, 101, 0)
}

test "stopping short is contradicted, unless there was time to finish and come back" {
  claims = [2600, 3000].map(high => claim_on("main", 0, high, seconds(0, 240)))
  positions = watched(along_main())
  expect outcome(audited(positions, claims[..1]).findings[0]) == (:supported, 2400, 0, 200)
  expect outcome(audited(positions, claims[1..]).findings[0]) == (:partial, 2400, 600, 0)
}

test "a rounded distance that runs past the end of a dead end isn't held against a claim" {
  there_and_back = List.filled_by(1201, at => {
    on_main(at - 400, 2990 - (at - 700).abs() * 4, if at <= 700 { :down } else { :up })
  })

  finding = audited(there_and_back, [claim_on("main", 2000, 3100, seconds(50, 300))]).findings[0]
  expect finding.verdict is :supported
}

type Overshoot = Int where 0 <= it <= 100
type Length = Int where 1 <= it <= 3000

test "a claim that wasn't driven is contradicted up to the end of its road, and no further" (
  length: Length,
  overshoot: Overshoot,
) {
  billed = claim_on("main", 3000 - length, 3000 + overshoot, seconds(0, 240))
  expect outcome(audited(watched(drive(:up, [(0, 600)])), [billed]).findings[0])
    == (:contradicted, 0, length, overshoot)
}

test "the unseen tip of a pass isn't contradicted by a later drive with the blade up" {
  back = drive(:up, [(2400, 0), (2100, 0), (1800, 0), (2100, 0), (2400, 0), (2700, 0)], start: 270)
  billed = claim_on("main", 0, 2550, seconds(0, 240))
  expect outcome(audited(watched(along_main() + back), [billed]).findings[0])
    == (:supported, 2400, 0, 150)
}

test "a claim with no trail or no road is impossible to check" {
  billed = each(
    Claim { ..main_claim(), truck: "T9" },
    Claim { ..main_claim(), place: :unmapped(:unknown_road) },
  )
  expect outcome(audited(watched(along_main()), [billed]).findings[0]) == (:uncheckable, 0, 0, 2400)
}
