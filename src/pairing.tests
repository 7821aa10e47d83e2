import ./fixtures { claim_on, road_id, seconds }

// Each of these lasts four minutes.
fn pass_at(minute: Int, low: Size = 0, high: Size = 2000) -> Pass {
  period = seconds(minute * 60, minute * 60 + 240)
  Pass {
    truck: "T1",
    road: road_id("main"),
    direction: :forward,
    period,
    plowed: [Span { low, high }],
  }
}

fn claim_at(minute: Int, low: Size = 0, high: Size = 2000) -> Claim {
  claim_on("main", low, high, seconds(minute * 60, minute * 60 + 240))
}

fn held(claims: [Claim], passes: [Pass]) -> Text {
  "{pair(claims, passes, Tolerances {}).passes_of}"
}

test "a pass that is billed twice goes to the earlier row" {
  expect held([claim_at(0), claim_at(0)], [pass_at(0)]) == "[[0], []]"
  expect held([claim_at(0), claim_at(0)], [pass_at(0, 0, 200), pass_at(0)]) == "[[1], [0]]"
  expect held([claim_at(0), claim_at(0)], [pass_at(0), pass_at(0, 0, 200)]) == "[[0], [1]]"
}

test "a pass goes to the claim whose times fit it better" {
  expect held([claim_at(5), claim_at(0)], [pass_at(0)]) == "[[], [0]]"
}

test "a claim gives up the nearer pass if another claim has no other" {
  expect held([claim_at(0), claim_at(-8)], [pass_at(0), pass_at(8)]) == "[[1], [0]]"
}

test "one pass can't be split between claims for different stretches" {
  expect held([claim_at(0, 0, 900), claim_at(0, 900, 2000)], [pass_at(0)]) == "[[], [0]]"
}

test "the pieces of a broken pass add up, and what they repeat is spare" {
  passes = [pass_at(0, 0, 900), pass_at(4, 700, 2300)]
  expect held([claim_at(0)], passes) == "[[1, 0]]"
  spare = pair([claim_at(0)], passes, Tolerances {}).spare([claim_at(0)], passes)
  expect spare[0] == [Span { low: 700, high: 900 }] and spare[1] == [Span { low: 2000, high: 2300 }]
}

test "a pass that adds nothing, or only noise, is left free" {
  expect held([claim_at(0)], [pass_at(0), pass_at(4)]) == "[[0]]"
  expect held([claim_at(0)], [pass_at(0, 0, each(50, 100))]) == "[[]]"
  expect held([claim_at(0)], [pass_at(0, 0, 101)]) == "[[0]]"
  expect held([claim_at(0, 0, 80)], [pass_at(0, 0, 41)]) == "[[0]]"
}

test "another truck, road, direction or time is no support" {
  pass = each(
    Pass { ..pass_at(0), truck: "T2" },
    Pass { ..pass_at(0), road: road_id("frontage") },
    Pass { ..pass_at(0), direction: :backward },
    pass_at(10),
    pass_at(-10),
  )
  expect held([claim_at(0)], [pass]) == "[[]]"
  expect held([claim_at(0)], [pass_at(each(9, -9))]) == "[[0]]"
}

// Tries every way to give each claim at most one pass.
fn most_pairs(claim_minutes: [Int], pass_minutes: [Int]) -> Int {
  first = claim_minutes.first() else return 0
  var best = most_pairs(claim_minutes[1..], pass_minutes)
  for at, minute in pass_minutes {
    if (minute - first).abs() > 9 { continue }
    best =
      max(best, 1 + most_pairs(claim_minutes[1..], pass_minutes[..at] + pass_minutes[at + 1..]))
  }

  best
}

test "as many claims get a pass as a full search can manage" (claimed: List<u8>, driven: List<u8>) {
  claim_minutes = claimed.first_items(5).map(minute => Int(minute) % 50)
  pass_minutes = driven.first_items(5).map(minute => Int(minute) % 50)
  paired = pair(
    claim_minutes.map(minute => claim_at(minute)),
    pass_minutes.map(minute => pass_at(minute)),
    Tolerances {},
  )
  expect paired.passes_of.count(each => not each.is_empty())
    == most_pairs(claim_minutes, pass_minutes)
}

// Minutes, and two ends in units of 10 m.
type Drawn = List<(u8, u8, u8)> where it.size <= 6

fn stretch_of(a: u8, b: u8) -> Span {
  Span { low: 10 * Int(min(a, b)), high: 10 * Int(max(a, b)) + 10 }
}

test "no pass is left free that would add more than noise to a claim" (
  claimed: Drawn,
  driven: Drawn,
) {
  claims =
    claimed.map(((minute, a, b)) => Claim { ..claim_at(minute % 30), span: stretch_of(a, b) })
  passes =
    driven.map(((minute, a, b)) => Pass { ..pass_at(minute % 30), plowed: [stretch_of(a, b)] })
  paired = pair(claims, passes, Tolerances {})
  for holder, billed in claims {
    for free, pass in passes {
      if paired.claim_of[free] is not none or (pass.period.start - billed.period.start).abs() > 9m {
        continue
      }

      // A copy of a row may be refused a piece that would add a little to a first row.
      if claims[..holder].has(billed) and List.filled_by(claims.size, at => at).any(first => {
        claims[first + 1..].has(claims[first])
          and can_support(pass, claims[first], Tolerances {})
          and 0 < added_by(free, paired.passes_of[first], claims[first], passes) <= 100
      }) {
        continue
      }

      gain = added_by(free, paired.passes_of[holder], billed, passes)
      expect gain <= 100 and 2 * gain <= billed.span.length()
    }
  }
}

fn has_meter(pass: Pass, meter: Int) -> Bool {
  pass.plowed.any(span => span.low <= meter < span.high)
}

// How many meters of the claim's stretch the pass has, and none of the others.
fn added_by(pass: Size, others: [Size], billed: Claim, passes: [Pass]) -> Int {
  meters = List.filled_by(billed.span.length() / 10, at => billed.span.low + 10 * at)
  10 * meters.count(meter => {
    has_meter(passes[pass], meter)
      and not others.any(other => other != pass and has_meter(passes[other], meter))
  })
}
