import server/scenarios
import ./equator { at_midnight, flat_rate, plowing, two_roads }
import ./main { example, example_claims, example_rulings, payment_columns, printed, storm }

test "settle prints the payments, the notes, each contractor's totals and a summary"
    with scenarios {
  logs = [plowing("T", 3000), plowing("U", 1800)]
  claims = at_midnight([
    "a,Acme,T,Main,east,,", "b,Acme,T,Main,east,,", "c,Birch,U,Main,east,,",
    "d,Birch,V,North,west,,",
  ])
  files = storm(two_roads(), logs, claims, "contractor,per_km\nBirch,31.5\nAcme,40")
  expect files.settle() == printed([
    "Payments",
    "Claim  Contractor  Verdict               Rate   Price     Pay   Hold  Refuse",
    "a      Acme        supported            40.00  120.00  120.00   0.00    0.00",
    "b      Acme        contradicted         40.00  120.00    0.00   0.00  120.00",
    "c      Birch       partial              31.50   94.50   56.70   0.00   37.80",
    "d      Birch       impossible to check  31.50   94.50    0.00  94.50    0.00",
    "",
    "Notes",
    "Claim  Note",
    "b      the pass at that time already supports a",
    "c      the truck's route leaves out a claimed stretch",
    "d      the truck has no positions",
    "",
    "Totals",
    "Contractor   Price     Pay   Hold  Refuse",
    "Acme        240.00  120.00   0.00  120.00",
    "Birch       189.00   56.70  94.50   37.80",
    "",
    "4 claims: pay 176.70, hold 94.50, refuse 157.80.",
  ])
}

test "settle leaves out empty sections, and unclaimed work earns nothing" with scenarios {
  logs = [plowing("T", 3000)]
  files = storm(two_roads(), logs, at_midnight(["a,Acme,T,Main,east,0,1"]), flat_rate)
  expect files.settle() == printed([
    "Payments",
    "Claim  Contractor  Verdict     Rate  Price    Pay  Hold  Refuse",
    "a      Acme        supported  40.00  40.00  40.00  0.00    0.00",
    "",
    "Totals",
    "Contractor  Price    Pay  Hold  Refuse",
    "Acme        40.00  40.00  0.00    0.00",
    "",
    "1 claim: pay 40.00, hold 0.00, refuse 0.00.",
  ])
  expect storm(two_roads(), logs, [], flat_rate).settle()
    == printed(["0 claims: pay 0.00, hold 0.00, refuse 0.00."])
  expect storm(two_roads(), logs, [], flat_rate).settle("--csv") == printed([payment_columns])
}

test "a settlement's text can't run as a formula or control the terminal" with scenarios {
  files = example()
    .replacing("claims", example_claims.replace("C5", "=1+1"))
    .replacing("rulings", example_rulings.replace("foreman", "\u{1b}[2J"))
  expect files.settle("--rulings rulings --csv").stdout.contains("'=1+1")
  expect files.settle("--rulings rulings").stdout.contains("\u{fffd}[2J")
}
