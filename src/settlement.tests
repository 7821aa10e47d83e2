import server/scenarios
import ./equator { Log, at_midnight, falling_silent, two_roads }
import ./main { payment_columns, printed, storm }
import ./verdicts { Verdict }

// The cents that are paid, held and refused of the supported, contradicted and unchecked meters. By
// default, a meter costs a cent.
fn cents(verdict: Verdict, meters: [Int; 3], rate: Rate = 10, gps_error: Int = 10) -> [Int; 3] {
  [supported, contradicted, unchecked] = meters
  finding = Finding { verdict, supported, contradicted, unchecked, passes: [], reasons: [] }
  split = split_price(meters.sum(), finding, rate, Tolerances { gps_error })
  [split.pay.units, split.hold.units, split.refuse.units]
}

test "a supported claim is paid in full, and one that's impossible to check is held in full" {
  expect cents(:supported, [2400, 0, 600]) == [3000, 0, 0]
  expect cents(:uncheckable, [0, 0, 3000]) == [0, 3000, 0]
  expect cents(:uncheckable, [0, 0, 50]) == [0, 50, 0]
}

test "unchecked meters are held, unless they're at most ten times the GPS error" {
  expect cents(:partial, [1000, 500, 101]) == [1000, 101, 500]
  expect cents(:partial, [1000, 500, 100]) == [1100, 0, 500]
  expect cents(:partial, [1000, 500, 250], gps_error: 25) == [1250, 0, 500]
  expect cents(:contradicted, [0, 500, 101]) == [0, 101, 500]
  expect cents(:contradicted, [0, 500, 100]) == [0, 0, 600]
  expect cents(:contradicted, [0, 500, 11], gps_error: 1) == [0, 11, 500]
}

test "rounding makes no cent, and loses none" {
  expect cents(:partial, [500, 500, 500], 0.01) == [1, 0, 1]
  expect cents(:partial, [400, 400, 400], 0.01) == [0, 1, 0]
  expect cents(:partial, [1500, 0, 1500], 10.01) == [1502, 1501, 0]
}

test "a supported claim's unseen end is paid, and what a long gap hides is held" with scenarios {
  var lifting = falling_silent("T", 2700)
  lifting.drive([(3000, 0)], "up")
  lifting.stand()
  logs = [lifting, falling_silent("U", 1500)]
  claims = at_midnight(["a,Acme,T,Main,east,,", "b,Acme,U,Main,east,,", "c,Acme,U,Main,east,,"])
  gap = "no positions after 2027-01-05T00:02:30Z"
  files = storm(two_roads(), logs, claims, "contractor,per_km\nAcme,10.01")
  expect files.settle("--csv") == printed([
    payment_columns,
    "a,Acme,supported,10.01,30.03,30.03,0.00,0.00,",
    "b,Acme,partial,10.01,30.03,15.02,15.01,0.00,{gap}",
    `"c","Acme","impossible to check","10.01","30.03","0.00","30.03","0.00",`
      + "\"the pass at that time already supports b; {gap}\"",
  ])
}

// Plows 1.2 km of Main, is next seen `unseen` meters on with its blade up, and drives to the end.
fn giving_up(truck: Str, unseen: Int) -> Log {
  var log = falling_silent(truck, 1200)
  log.report((1200 + unseen, 0), "up", unseen / 10)
  log.drive([(3000, 0)], "up")
  log.stand()
  log
}

test "a few unchecked meters go with the verdict, and more are held" with scenarios {
  logs = [giving_up("T", 80), giving_up("U", 300), giving_up("V", 80)]
  claims = at_midnight(["a,Acme,T,Main,east,,", "b,Acme,U,Main,east,,", "c,Acme,V,Main,east,1.2,3"])
  rate_sheet = "contractor,per_km\nAcme,20"
  notes =
    `"the blade was up; a stretch was driven, but the positions don't show whether it was plowed"`
  expect storm(two_roads(), logs, claims, rate_sheet).settle("--csv") == printed([
    payment_columns,
    `"a","Acme","partial","20.00","60.00","25.60","0.00","34.40",` + notes,
    `"b","Acme","partial","20.00","60.00","24.00","6.00","30.00",` + notes,
    `"c","Acme","contradicted","20.00","36.00","0.00","0.00","36.00",` + notes,
  ])
  expect storm(two_roads(), logs, claims, rate_sheet)
    .settle("--gps-error 7").stdout
    .ends_with("3 claims: pay 48.00, hold 9.20, refuse 98.80.\n")
}
