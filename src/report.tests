import server/scenarios
import ./main { example, example_claims }

test "--csv prints a row for each claim and for each unclaimed pass" with scenarios {
  sheet = example().audit("--csv").stdout
  expect csv.rows(sheet, ',').map(row => row.size) == List.filled(10, 16)
  expect sheet.lines()[6]
    == "C6,Birch,T2,Frontage Rd,east,2027-01-05T03:30:00Z,2027-01-05T03:35:00Z,"
      + "0.000-2.000,supported,2.000,1.983,0.000,0.017,,P4 at 2027-01-05T03:30:01Z,"
  expect sheet.lines()[8]
    == ",,T1,East Ave,forward,2027-01-05T03:07:00Z,2027-01-05T03:07:40Z,"
      + "0.198-0.600,unclaimed,,,,,0.402,P2 at 2027-01-05T03:07:00Z,"
}

test "a contractor's text can't run as a formula or control the terminal" with scenarios {
  hostile = example_claims.replace("Birch", "=1+1").replace("C5", "\u{1b}[2J")
  files = example().replacing("claims", hostile)
  expect files.audit("--csv").stdout.contains("'=1+1")
  expect files.audit().stdout.contains("\u{fffd}[2J")
}
