import ./fixtures { at_second, drive, seconds }

fn gap_among(times: [Int]) -> Gap? {
  first_gap(times.flat_map(start => drive(:up, [(0, 0)], start)), seconds(100, 200), 60s)
}

test "a gap is long only if it is over the limit" {
  expect gap_among([90, 150, 210]) is none
  expect gap_among([90, 151, 210]) == Gap { after: at_second(90), before: at_second(151) }
}

test "the time before and after a trail is a gap" {
  expect gap_among([]) == Gap { after: none, before: none }
  expect gap_among([150, 210]) == Gap { after: none, before: at_second(150) }
  expect gap_among([90, 150]) == Gap { after: at_second(150), before: none }
  expect gap_among([5, 10]) == Gap { after: at_second(10), before: none }
}

test "a gap is found exactly when one touches the window" (drawn: List<u8>) {
  times = drawn.map(time => Int(time)).sorted()
  padded = [-1000] + times + [1000]
  expected = any at in 1..padded.size {
    padded[at] - padded[at - 1] > 60 and padded[at - 1] <= 200 and padded[at] >= 100
  }

  expect (gap_among(times) is not none) == expected
}

test "a gap at another time doesn't count" { expect gap_among([0, 99, 150, 201, 900]) is none }
