import ./fixtures { claim_on, road_id, seconds }
import ./network { Direction }

// Each of these lasts four minutes.
fn pass_at(minute: Int, low: Size = 0, high: Size = 2000) -> Pass {
  period = seconds(minute * 60, minute * 60 + 240)
  Pass {
    truck: "T1",
    road: road_id("main"),
    direction: :forward,
    period,
    plowed: [Span { low, high }],
  }
}

fn claim_at(minute: Int, low: Size = 0, high: Size = 2000) -> Claim {
  claim_on("main", low, high, seconds(minute * 60, minute * 60 + 240))
}

fn held(claims: [Claim], passes: [Pass]) -> Text {
  "{pair(claims, passes, Tolerances {}).passes_of}"
}

test "a pass that is billed twice goes to the earlier row" {
  expect held([claim_at(0), claim_at(0)], [pass_at(0)]) == "[[0], []]"
  expect held([claim_at(0), claim_at(0)], [pass_at(0, 0, 200), pass_at(0)]) == "[[1], [0]]"
  expect held([claim_at(0), claim_at(0)], [pass_at(0), pass_at(0, 0, 200)]) == "[[0], [1]]"
}

test "a pass goes to the claim whose times fit it better" {
  expect held([claim_at(5), claim_at(0)], [pass_at(0)]) == "[[], [0]]"
}

test "a claim gives up the nearer pass if another claim has no other" {
  expect held([claim_at(0), claim_at(-8)], [pass_at(0), pass_at(8)]) == "[[1], [0]]"
}

test "one pass can't be split between claims for different stretches" {
  expect held([claim_at(0, 0, 900), claim_at(0, 900, 2000)], [pass_at(0)]) == "[[], [0]]"
}

test "the pieces of a broken pass add up, and what they repeat is spare" {
  passes = [pass_at(0, 0, 900), pass_at(4, 700, 2300)]
  expect held([claim_at(0)], passes) == "[[1, 0]]"
  spare = pair([claim_at(0)], passes, Tolerances {}).spare([claim_at(0)], passes)
  expect spare[0] == [Span { low: 700, high: 900 }] and spare[1] == [Span { low: 2000, high: 2300 }]
}

test "a pass that adds nothing, or only noise, is left free" {
  expect held([claim_at(0)], [pass_at(0), pass_at(4)]) == "[[0]]"
  expect held([claim_at(0)], [pass_at(0, 0, each(50, 100))]) == "[[]]"
  expect held([claim_at(0)], [pass_at(0, 0, 101)]) == "[[0]]"
  expect held([claim_at(0, 0, 80)], [pass_at(0, 0, 41)]) == "[[0]]"
}

test "another truck, road, direction or time is no support" {
  pass = each(
    Pass { ..pass_at(0), truck: "T2" },
    Pass { ..pass_at(0), road: road_id("frontage") },
    Pass { ..pass_at(0), direction: :backward },
    pass_at(10),
    pass_at(-10),
  )
  expect held([claim_at(0)], [pass]) == "[[]]"
  expect held([claim_at(0)], [pass_at(each(9, -9))]) == "[[0]]"
}

// Tries every way to give each claim at most one pass.
fn most_pairs(claim_minutes: [Int], pass_minutes: [Int]) -> Int {
  first = claim_minutes.first() else return 0
  var best = most_pairs(claim_minutes[1..], pass_minutes)
  for at, minute in pass_minutes {
    if (minute - first).abs() > 9 { continue }
    best =
      max(best, 1 + most_pairs(claim_minutes[1..], pass_minutes[..at] + pass_minutes[at + 1..]))
  }

  best
}

test "as many claims get a pass as a full search can manage" (claimed: List<u8>, driven: List<u8>) {
  claim_minutes = claimed.first_items(5).map(minute => Int(minute) % 50)
  pass_minutes = driven.first_items(5).map(minute => Int(minute) % 50)
  paired = pair(
    claim_minutes.map(minute => claim_at(minute)),
    pass_minutes.map(minute => pass_at(minute)),
    Tolerances {},
  )
  expect paired.passes_of.count(each => not each.is_empty())
    == most_pairs(claim_minutes, pass_minutes)
}

// Minutes, and two ends in units of 10 m.
type Drawn = List<(u8, u8, u8)> where it.size <= 6

fn stretch_of(a: u8, b: u8) -> Span {
  Span { low: 10 * Int(min(a, b)), high: 10 * Int(max(a, b)) + 10 }
}

test "no pass is left free that would add more than noise to a claim" (
  claimed: Drawn,
  driven: Drawn,
) {
  claims =
    claimed.map(((minute, a, b)) => Claim { ..claim_at(minute % 30), span: stretch_of(a, b) })
  passes =
    driven.map(((minute, a, b)) => Pass { ..pass_at(minute % 30), plowed: [stretch_of(a, b)] })
  paired = pair(claims, passes, Tolerances {})
  for holder, billed in claims {
    for free, pass in passes {
      if paired.claim_of[free] is not none or (pass.period.start - billed.period.start).abs() > 9m {
        continue
      }

      // A copy of a row may be refused a piece that would add a little to a first row.
      if claims[..holder].has(billed) and List.filled_by(claims.size, at => at).any(first => {
        claims[first + 1..].has(claims[first])
          and can_support(pass, claims[first], Tolerances {})
          and 0 < added_by(free, paired.passes_of[first], claims[first], passes) <= 100
      }) {
        continue
      }

      gain = added_by(free, paired.passes_of[holder], billed, passes)
      expect gain <= 100 and 2 * gain <= billed.span.length()
    }
  }
}

fn has_meter(pass: Pass, meter: Int) -> Bool {
  pass.plowed.any(span => span.low <= meter < span.high)
}

// Rows for one stretch, each with its start and its length in minutes.
type Twins = List<(u8, u8)> where 2 <= it.size <= 4

// How many meters of the claim's stretch the pass has, and none of the others.
fn added_by(pass: Size, others: [Size], billed: Claim, passes: [Pass]) -> Int {
  meters = List.filled_by(billed.span.length() / 10, at => billed.span.low + 10 * at)
  10 * meters.count(meter => {
    has_meter(passes[pass], meter)
      and not others.any(other => other != pass and has_meter(passes[other], meter))
  })
}

fn time_outside(billed: Claim, pass: Pass) -> Duration {
  middle = pass.period.start + 2m
  (middle - min(max(middle, billed.period.start), billed.period.end)).abs()
}

test "no row holds a pass that an earlier one for its stretch has as good a right to" (
  twins: Twins,
  ends: (u8, u8),
  others: Drawn,
  driven: Drawn,
) {
  span = each(Span { low: 0, high: 2560 }, stretch_of(ends.0, ends.1))
  claims = twins.map(((minute, length)) => {
    start = 60 * (Int(minute) % 20)
    claim_on("main", span.low, span.high, seconds(start, start + 60 * (Int(length) % 20)))
  })
    + others.first_items(2)
      .map(((minute, a, b)) => { Claim { ..claim_at(minute % 20), span: stretch_of(a, b) } })
  passes =
    driven.map(((minute, a, b)) => Pass { ..pass_at(minute % 20), plowed: [stretch_of(a, b)] })
  passes_of = pair(claims, passes, Tolerances {}).passes_of
  noise = min(100, span.length() / 2)
  for later in 0..twins.size {
    for earlier in 0..later {
      for pass in passes_of[later] {
        to_earlier = added_by(pass, passes_of[earlier], claims[earlier], passes)
        to_later = added_by(pass, passes_of[later], claims[later], passes)
        expect to_earlier <= noise
          or to_earlier + noise < to_later
          or time_outside(claims[earlier], passes[pass]) > time_outside(claims[later], passes[pass])
          or not can_support(passes[pass], claims[earlier], Tolerances {})
      }
    }
  }
}

// A trip over 2400 m breaks after each of these many times 200 m, and a piece takes a minute.
type Break = Int where 1 <= it <= 11
type Breaks = List<Break> where it.size <= 4

fn broken_trip(minute: Int, breaks: [Break], direction: Direction) -> List<Pass> {
  var ends: List<Size> = [0] + breaks.sorted().map(each => 200 * each) + [2400]
  ends.dedup()
  if direction is :backward { ends.reverse() }
  List.filled_by(ends.size - 1, at => Pass {
    ..pass_at(0, min(ends[at], ends[at + 1]), max(ends[at], ends[at + 1])),
    direction,
    period: seconds(60 * (minute + at), 60 * (minute + at + 1)),
  })
}

// The row's times take in `earlier` and `later` more minutes than its trip.
data HonestTrip { breaks: Breaks, direction: Direction, earlier: Minutes, later: Minutes }
type Minutes = Int where 0 <= it <= 15
type HonestTrips = List<HonestTrip> where it.size <= 3

test "wherever honest trips are broken, each of their rows gets its whole stretch" (
  trips: HonestTrips,
  is_reversed: Bool,
) {
  is_either_way = each(false, true)
  var claims = List<Claim>(), passes = List<Pass>()
  for at, trip in trips {
    pieces = broken_trip(8 * at, trip.breaks, if is_either_way { trip.direction } else { :forward })
    period = seconds(60 * (8 * at - trip.earlier), 60 * (8 * at + pieces.size + trip.later))
    claims.push(claim_on("main", 0, 2400, period, if is_either_way { none } else { :forward }))
    passes += pieces
  }

  if is_reversed { claims.reverse() }
  for holder, own in pair(claims, passes, Tolerances {}).passes_of {
    expect unsupported(claims[holder], passes, own).is_empty()
  }
}

test "a later row keeps a piece that agrees better with its times, or is for another stretch" {
  halves = [pass_at(0, 0, 1000), pass_at(4, 1000, 2000)]
  expect held([claim_at(0), claim_at(4)], halves) == "[[0], [1]]"
  (high, counts) = each((2000, [2, 0]), (1990, [1, 1]))
  paired = pair([claim_at(2), claim_at(2, 0, high)], halves, Tolerances {})
  expect paired.passes_of.map(own => own.size) == counts
}

test "a truck that backs up over a quarter of the stretch is on a second trip" {
  twice = [claim_at(0), claim_at(0)]
  expect held(twice, [pass_at(0, 0, 1500), pass_at(4, 900, 2000)]) == "[[0, 1], []]"
  expect held(twice, [pass_at(0, 0, 1500), pass_at(4, 899, 2000)]) == "[[0], [1]]"
}

test "a piece that adds only noise to the first row of a double bill isn't given to the second" {
  twice = [claim_at(0), claim_at(0)]
  expect held(twice, [pass_at(0, 0, 1920), pass_at(4, 1700, 2000)]) == "[[0], []]"
  expect held(twice, [pass_at(0, 0, 2000), pass_at(4, 1700, 2000)]) == "[[0], [1]]"
}

test "a piece that is kept from a copy may still go to a different row" {
  claims = [claim_at(0), claim_at(0), claim_at(4, 1800, 2000)]
  expect held(claims, [pass_at(0, 0, 1920), pass_at(4, 1700, 2000)]) == "[[0], [], [1]]"
}
