import server/scenarios { CommandResult }
import ./equator { Log, at_midnight, falling_silent, flat_rate, plowing_before, times, two_roads }
import ./fixtures { claim_on, seconds }
import ./main { cells_of, printed, storm }

fn rulings_in(text: Str) -> Map<Text, Ruling> {
  parse(text, ["C1", "C2"].map(id => claim_on("main", 0, 1000, seconds(0, 60), id: id)))
}

test "a rulings sheet is read like the others" {
  found =
    rulings_in("Reason,by, CLAIM ,ruling\r\n,,,\r\n\"seen, twice\",Jo, C2 ,Pay\r\nno,Jo,C1,refuse")
  expect found["C2"] == Ruling { decision: :pay, reason: "seen, twice" }
  expect found["C1"] == Ruling { decision: :refuse, reason: "no" }
  expect rulings_in("claim,ruling,reason\n").is_empty()
  expect rulings_in("claim,ruling\n") fails csv.RecordError { column: "reason", line: 1, .. }
}

test "a bad ruling is refused with its column and line" {
  (row, message) = each(
    ("c2,pay,seen", "claim: isn't in the claims sheet"),
    ("C1,pay,seen", "claim: already has a ruling"),
    ("C2,hold,seen", "ruling: must be pay or refuse"),
    ("C2,,seen", "ruling: must be pay or refuse"),
    ("C2,pay,", "reason: can't be blank"),
    ("C2,refuse,  ", "reason: can't be blank"),
  )
  var refusal = ""
  _ = rulings_in("claim,ruling,reason\nC1,pay,seen\n{row}") catch e { refusal = "{e}" }
  expect refusal == "{message}, on line 3"
}

test "a ruling pays a claim's whole price, or refuses what was held" with scenarios {
  var blade_up = Log((0, 0), blade: "up")
  blade_up.drive([(3000, 0)], "up")
  blade_up.stand()
  logs = [blade_up, falling_silent("U", 1500)]
  claims = at_midnight([
    "a,Acme,T,Main,east,,", "b,Acme,U,Main,east,,", "c,Acme,V,North,east,,", "d,Acme,V,Main,east,,",
  ])
  rulings_sheet = """
    claim,ruling,reason
    c,pay,the foreman saw it
    a,pay,the blade sensor was broken
    b,refuse,the truck broke down
    """
  files = storm(two_roads(), logs, claims, flat_rate).replacing("rulings", rulings_sheet)
  expect files.settle("--rulings rulings") == printed([
    "Payments",
    "Claim  Contractor  Verdict               Rate   Price     Pay    Hold  Refuse",
    "a      Acme        contradicted         40.00  120.00  120.00    0.00    0.00",
    "b      Acme        partial              40.00  120.00   60.00    0.00   60.00",
    "c      Acme        impossible to check  40.00  120.00  120.00    0.00    0.00",
    "d      Acme        impossible to check  40.00  120.00    0.00  120.00    0.00",
    "",
    "Notes",
    "Claim  Note",
    "a      the blade was up",
    "a      ruled pay: the blade sensor was broken",
    "b      no positions after 2027-01-05T00:02:30Z",
    "b      ruled refuse: the truck broke down",
    "c      the truck has no positions",
    "c      ruled pay: the foreman saw it",
    "d      the truck has no positions",
    "",
    "Totals",
    "Contractor   Price     Pay    Hold  Refuse",
    "Acme        480.00  300.00  120.00   60.00",
    "",
    "4 claims: pay 300.00, hold 120.00, refuse 60.00.",
  ])
}

test "a ruling doesn't free a claim's stand-in for the next claim" with scenarios {
  (word, amounts) = each(("pay", "120.00,0.00,0.00"), ("refuse", "0.00,0.00,120.00"))
  claims = ["a", "b"].map(id => "{id},Acme,T,Main,east,,,{times(1800, 2100)}")
  reason = "the truck's route leaves out a claimed stretch"
  files = storm(two_roads(), [plowing_before("T", 24)], claims, flat_rate)
    .replacing("rulings", "claim,ruling,reason\na,{word},I asked")
  expect cells_of(files.settle("--rulings rulings --csv")).map(row => row[5..].join(",")) == [
    "{amounts},{reason}; may be the unclaimed pass at 2027-01-05T00:00:00Z; ruled {word}: I asked",
    "0.00,0.00,120.00,{reason}",
  ]
}

test "a ruling on an unknown claim gives exit code 2 and no report" with scenarios {
  files = storm(two_roads(), [], at_midnight(["B-16,Acme,T,Main,east,,"]), flat_rate)
    .replacing("rulings", "claim,ruling,reason\nB-61,pay,the foreman saw it\n")
  expect files.settle("--rulings rulings") == CommandResult {
    exit_code: 2,
    stderr: "plowcheck: rulings: claim: isn't in the claims sheet, on line 2\n",
  }
}
