// Cuts a storm's results down to what one report shows. Contractors can bill the same pass, so the
// results must be worked out from everyone's claims first.
import ./audit { Audit }
import ./claims { Claim }

// `claims` are those that are shown, and `rows` are their indexes in the whole sheet. With no
// `contractor`, everything is shown.
pub type Excerpt {
  contractor: Text?,
  pub readonly rows: List<Size>,
  pub readonly claims: List<Claim>,
}

// They're in sheet order, and none comes twice.
pub spec fn are_rows_of(rows: [Size], billed: [Claim]) -> Bool {
  every at, row in rows {
    row < billed.size and every earlier in 0..at { rows[earlier] < row }
  }
}

pub data NoClaims { contractor: Text }

pub NoClaims is Shown {
  fn text(self) -> LogLine { "no claim has the contractor {@contractor}" }
}

pub fn Excerpt.new(billed: [Claim], contractor: Text?) -> Excerpt {
  claim if succeeds { are_rows_of(result.rows, billed) }

  rows = List
    .filled_by(billed.size, at => Size(at))
    .filter(at => contractor is none or contractor == billed[at].contractor)
  if contractor is some(name) and rows.is_empty() { fail NoClaims { contractor: name } }
  Excerpt { contractor, claims: rows.map(row => billed[row]), rows }
}

// All the passes stay, since they go by their indexes.
pub fn Excerpt.of_audit(self, take whole: Audit) -> Audit {
  if @contractor is none { return whole }

  trucks = Set.of(@claims.map(billed => billed.truck))
  Audit {
    findings: @rows.map(row => whole.findings[row]),
    unclaimed: whole.unclaimed.filter(work => trucks.has(whole.passes[work.pass].truck)),
    passes: whole.passes,
  }
}
