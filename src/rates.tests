import server/scenarios { CommandResult }
import ./equator { at_midnight, two_roads }
import ./fixtures { claim_on, seconds }
import ./main { payment_columns, printed, storm }

// The rate of Acme's claim for T1 on main.
fn rate_in(text: Str) -> Rate? {
  parse(text).for_claim(claim_on("main", 0, 1000, seconds(0, 60)))
}

test "a claim takes the row for its truck and road, else its road, else its truck, else neither" {
  matching: List<Text> = ["Acme,T1,main,1", "Acme,,main,2", "Acme,T1,,3", "Acme,,,4"]
  others: List<Text> = ["Birch,T1,main,5", "acme,,,6", "Acme,T2,main,7", "Acme,T1,north,8"]
  is_given = [each(true, false), each(true, false), each(true, false), each(true, false)]
  var rows = copy others
  for at, row in matching {
    if is_given[at] { rows.push(row) }
  }

  if each(true, false) { rows.reverse() }
  expect rate_in("contractor,truck,road,per_km\n{rows.join("\n")}")?.units
    == is_given.find(true).map(at => 100 * (at + 1))
}

test "a rates sheet is read like the others" {
  expect rate_in("Per_km ,note, ROAD,Contractor\r\n,,,\r\n 31.5 ,new,  , Acme \r\n") == 31.50
  expect parse("contractor,rate\nAcme,40") fails csv.RecordError { column: "per_km", line: 1, .. }
  expect parse("contractor,per_km\n,40") fails csv.RecordError { column: "contractor", line: 2, .. }
}

test "a heading whose first word is truck or road is refused, unless that column is there too" {
  (column, other) = each(("truck", "road"), ("road", "truck"))
  heading = each(column, column.upper_ascii()) + each(" ID", "_name", "2", ".", "(s)")
  expect parse("contractor,{other}, {heading} ,per_km") fails csv.RecordError { line: 1, .. }
  expect rate_in("contractor,{heading}, {column.upper_ascii()} ,per_km\nAcme,x,,40") == 40
}

test "a heading with any other first word is ignored" {
  heading = each("trucks", "route", "roadway", "truckid", "the truck", "#road", "from", "dir")
  expect rate_in("contractor,{heading},per_km\nAcme,x,40") == 40
}

test "every rate in the range reads back" (rate: Rate) { expect parse_rate("{rate}") == rate }

test parse_rate {
  "0.01"   => 0.01
  ".5"     => 0.50
  "100000" => 100_000
}

test "a bad rate is refused with its line" {
  rate = each("", ".", "0", "0.00", "-1", "100000.01", "0.015", "1.500", "4e1", "$40", "1..", "NaN")
  expect parse("contractor,per_km\nAcme,40\nBirch,{rate}") fails csv.RecordError {
    column: "per_km",
    line: 3,
    ..,
  }
}

test "a second rate for the same contractor, truck and road is refused, even if they agree" {
  scope = each("Acme,,", "Acme,T1,", "Acme,,main", "Acme,T1,main")
  expect parse(
    "contractor,truck,road,per_km\n{scope},40\nBirch,,,30\n{scope} ,40"
  ) fails csv.RecordError { line: 4, .. }
}

test worth {
  0, 40               => 0
  499, 0.01           => 0
  500, 0.01           => 0.01
  499, 20.01          => 9.98
  500, 20.01          => 10.01
  40_000_000, 100_000 => 4_000_000_000
}

test "each claim is priced at its closest rate, to the nearest cent" with scenarios {
  claims = at_midnight([
    "a,Acme,T,Main,east,0.000,1.000",
    "b,Acme,U,Main,east,0.000,1.000",
    "c,Acme,T,North,east,0.000,1.000",
    "d,Acme,U,North,east,0.000,1.000",
    "e,Acme,V,North,east,0.000,0.500",
    "f,Acme,V,North,east,0.000,0.499",
    "g,Acme,V,Gone,either,,",
  ])
  rate_sheet = "contractor,truck,road,per_km\nAcme,,,20.01\nAcme,T,,30\nAcme,U,,35\n"
    + "Acme,,Main,40\nAcme,T,Main,50\nBirch,U,North,99\n"
  expect storm(two_roads(), [], claims, rate_sheet).settle("--csv") == printed([
    payment_columns,
    "a,Acme,impossible to check,50.00,50.00,0.00,50.00,0.00,the truck has no positions",
    "b,Acme,impossible to check,40.00,40.00,0.00,40.00,0.00,the truck has no positions",
    "c,Acme,impossible to check,30.00,30.00,0.00,30.00,0.00,the truck has no positions",
    "d,Acme,impossible to check,35.00,35.00,0.00,35.00,0.00,the truck has no positions",
    "e,Acme,impossible to check,20.01,10.01,0.00,10.01,0.00,the truck has no positions",
    "f,Acme,impossible to check,20.01,9.98,0.00,9.98,0.00,the truck has no positions",
    `"g","Acme","impossible to check","20.01","0.00","0.00","0.00","0.00",`
      + `"the road isn't on the map; there is no length to price"`,
  ])
}

test "a bad rate, or the first claim with no rate, gives exit code 2 and no report" with scenarios {
  claims =
    at_midnight(["B-16,Acme,T,Main,east,,", "B-17,Acme,U,Main,east,,", "B-18,Acme,V,Main,,,"])
  (rows, message) = each(
    ("Acme,T,40\nBirch,,30", "claim B-17 has no rate (contractor Acme, truck U, road Main)"),
    ("Acme,,40.001", "per_km: must be from 0.01 to 100000, with at most two decimals, on line 2"),
    (
      "Acme,,40\nAcme,,30",
      "per_km: is a second rate for the same contractor, truck and road, on line 3",
    ),
  )
  expect storm(two_roads(), [], claims, "contractor,truck,per_km\n{rows}").settle()
    == CommandResult { exit_code: 2, stderr: "plowcheck: rates: {message}\n" }
}

test "a rates sheet that misspells truck or road is refused" with scenarios {
  (heading, column) = each(("Truck ID", "truck"), ("road_name", "road"))
  rate_sheet = "contractor,{heading},per_km\nAcme,A1,145.50\nBirch Bros,B1,30"
  files = storm(two_roads(), [], at_midnight(["a,Acme,A1,Main,east,,"]), rate_sheet)
  expect files.settle() == CommandResult {
    exit_code: 2,
    stderr: "plowcheck: rates: {heading}: looks like a misspelling of {column}, on line 1\n",
  }
}
