import ./fixtures { claim_on, seconds }

fn rulings_in(text: Str) -> Map<Text, Ruling> {
  parse(text, ["C1", "C2"].map(id => claim_on("main", 0, 1000, seconds(0, 60), id: id)))
}

test "a rulings sheet is read like the others" {
  found =
    rulings_in("Reason,by, CLAIM ,ruling\r\n,,,\r\n\"seen, twice\",Jo, C2 ,Pay\r\nno,Jo,C1,refuse")
  expect found["C2"] == Ruling { decision: :pay, reason: "seen, twice" }
  expect found["C1"] == Ruling { decision: :refuse, reason: "no" }
  expect rulings_in("claim,ruling,reason\n").is_empty()
  expect rulings_in("claim,ruling\n") fails csv.RecordError { column: "reason", line: 1, .. }
}

test "a bad ruling is refused with its column and line" {
  (row, message) = each(
    ("c2,pay,seen", "claim: isn't in the claims sheet"),
    ("C1,pay,seen", "claim: already has a ruling"),
    ("C2,hold,seen", "ruling: must be pay or refuse"),
    ("C2,,seen", "ruling: must be pay or refuse"),
    ("C2,pay,", "reason: can't be blank"),
    ("C2,refuse,  ", "reason: can't be blank"),
  )
  var refusal = ""
  _ = rulings_in("claim,ruling,reason\nC1,pay,seen\n{row}") catch e { refusal = "{e}" }
  expect refusal == "{message}, on line 3"
}
