import ./audit { Verdict }

// The cents that are paid, held and refused of the supported, contradicted and unchecked meters. By
// default, a meter costs a cent.
fn cents(verdict: Verdict, meters: [Int; 3], rate: Rate = 10, gps_error: Int = 10) -> [Int; 3] {
  [supported, contradicted, unchecked] = meters
  finding = Finding { verdict, supported, contradicted, unchecked, passes: [], reasons: [] }
  split = split_price(meters.sum(), finding, rate, Tolerances { gps_error })
  [split.pay.units, split.hold.units, split.refuse.units]
}

test "a supported claim is paid in full, and one that's impossible to check is held in full" {
  expect cents(:supported, [2400, 0, 600]) == [3000, 0, 0]
  expect cents(:uncheckable, [0, 0, 3000]) == [0, 3000, 0]
  expect cents(:uncheckable, [0, 0, 50]) == [0, 50, 0]
}

test "unchecked meters are held, unless they're at most ten times the GPS error" {
  expect cents(:partial, [1000, 500, 101]) == [1000, 101, 500]
  expect cents(:partial, [1000, 500, 100]) == [1100, 0, 500]
  expect cents(:partial, [1000, 500, 250], gps_error: 25) == [1250, 0, 500]
  expect cents(:contradicted, [0, 500, 101]) == [0, 101, 500]
  expect cents(:contradicted, [0, 500, 100]) == [0, 0, 600]
  expect cents(:contradicted, [0, 500, 11], gps_error: 1) == [0, 11, 500]
}

test "rounding makes no cent, and loses none" {
  expect cents(:partial, [500, 500, 500], 0.01) == [1, 0, 1]
  expect cents(:partial, [400, 400, 400], 0.01) == [0, 1, 0]
  expect cents(:partial, [1500, 0, 1500], 10.01) == [1502, 1501, 0]
}
