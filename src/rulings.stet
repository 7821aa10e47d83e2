// The dispatcher's own decisions on claims, read from CSV.
import csv
import ./claims { Claim }
import ./sheet { Name }

pub type Decision = pay | refuse

// Every ruling is read with a `reason`, but a contractor's report drops one that names someone
// else.
pub data Ruling { decision: Decision, reason: Text? }

data Row { id: Name, ruling: Text, reason: Name }
Row is csv.Csv { id as "claim" }

// Returns the rulings by their claims' ids.
pub fn parse(text: Str, claims: [Claim]) -> Map<Text, Ruling> {
  ids = Set.of(claims.map(billed => billed.id))
  var by_claim = Map<Text, Ruling>()
  sheet.each_row<Row>(text, [], (row, line) => {
    if not ids.has(row.id) {
      fail csv.RecordError { column: "claim", line, message: "isn't in the claims sheet" }
    }

    if by_claim.has(row.id) {
      fail csv.RecordError { column: "claim", line, message: "already has a ruling" }
    }

    decision = Decision.from_name(row.ruling.lower_ascii())
      else fail csv.RecordError { column: "ruling", line, message: "must be pay or refuse" }
    by_claim[row.id] = Ruling { decision, reason: row.reason }
  })

  by_claim
}
