// Cuts a storm's results down to what one report shows. Contractors can bill the same pass, so the
// results must be worked out from everyone's claims first.
import ./audit { Audit }
import ./claims { Claim }
import ./names { Names }
import ./rates { Rates }
import ./rulings { Ruling }
import ./shortfall { Citation, Reason }
import ./verdicts { Finding }

// `claims` are those that are shown, and `rows` are their indexes in the whole sheet. With no
// `contractor`, everything is shown.
pub type Excerpt {
  contractor: Text?,
  billing: Set<Text>,  // every contractor who has a claim
  pub readonly rows: List<Size>,
  pub readonly claims: List<Claim>,
}

// They're in sheet order, and none comes twice.
pub spec fn are_rows_of(rows: [Size], billed: [Claim]) -> Bool {
  every at, row in rows {
    row < billed.size and every earlier in 0..at { rows[earlier] < row }
  }
}

pub data NoClaims { contractor: Text }

pub NoClaims is Shown {
  fn text(self) -> LogLine { "no claim has the contractor {@contractor}" }
}

pub fn Excerpt.new(billed: [Claim], contractor: Text?) -> Excerpt {
  claim fails == (contractor is some(name) and not billed.any(each => each.contractor == name))
  claim if succeeds { are_rows_of(result.rows, billed) }
  claim if succeeds { result.claims == result.rows.map(row => billed[row]) }

  // Each of the contractor's claims is shown, and nobody else's is.
  claim if succeeds {
    every row, each in billed {
      result.rows.has(row) == (contractor is none or contractor == each.contractor)
    }
  }

  rows = List
    .filled_by(billed.size, at => Size(at))
    .filter(at => contractor is none or contractor == billed[at].contractor)
  if contractor is some(name) and rows.is_empty() { fail NoClaims { contractor: name } }
  billing = Set.of(billed.map(each => each.contractor))
  Excerpt { contractor, billing, claims: rows.map(row => billed[row]), rows }
}

// The reason gives no id but one of these. Every case is listed, so that a new one has to say what
// it cites.
spec fn cites_only(reason: Reason, ids: Set<Text>) -> Bool {
  match reason {
    :shared_pass(:id(id)) | :already_billed(:id(id)) => ids.has(id)
    :shared_pass(:another_contractors) | :already_billed(:another_contractors) => true
    :unmapped(_)
      | :gap(_)
      | :lost(_)
      | :too_short
      | :blade_unsure
      | :rival_route
      | :between_positions
      | :blade_up
      | :other_direction
      | :elsewhere => true
  }
}

// All the passes stay, since they go by their indexes.
pub fn Excerpt.of_audit(self, take whole: Audit) -> Audit {
  // The program's own reasons never give a contractor another's claim id.
  claim @contractor is none or every finding in result.findings {
    every reason in finding.reasons { cites_only(reason, Set.of(@claims.map(billed => billed.id))) }
  }

  if @contractor is none { return whole }

  trucks = Set.of(@claims.map(billed => billed.truck))
  own_ids = Set.of(@claims.map(billed => billed.id))
  Audit {
    findings: @rows.map(row => without_others_ids(whole.findings[row], own_ids)),
    unclaimed: whole.unclaimed.filter(work => trucks.has(whole.passes[work.pass].truck)),
    passes: whole.passes,
  }
}

// Hides the id of every claim that isn't the contractor's own. Reasons that then say the same are
// given once.
fn without_others_ids(finding: Finding, own_ids: Set<Text>) -> Finding {
  claim every reason in result.reasons { cites_only(reason, own_ids) }

  var reasons = List<Reason>()
  for reason in finding.reasons {
    reasons.push_unique(match reason {
      :shared_pass(cited) => :shared_pass(as_shown(cited, own_ids))
      :already_billed(cited) => :already_billed(as_shown(cited, own_ids))
      :unmapped(_)
        | :gap(_)
        | :lost(_)
        | :too_short
        | :blade_unsure
        | :rival_route
        | :between_positions
        | :blade_up
        | :other_direction
        | :elsewhere => reason
    })
  }

  Finding { ..finding, reasons }
}

fn as_shown(cited: Citation, own_ids: Set<Text>) -> Citation {
  if cited is :id(id) and own_ids.has(id) { cited } else { :another_contractors }
}

// All of a reason goes if it names someone else, since the rest may give their rate or money.
pub fn Excerpt.of_rulings(
  self,
  take rulings: Map<Text, Ruling>,
  rates: Rates,
) -> Map<Text, Ruling> {
  if @contractor is none { return rulings }

  var contractors = @billing.union(rates.contractors())
  contractors.retain(name => @contractor != name)
  others = Names(contractors)
  for _, edit ruling in rulings {
    if ruling.reason is some(reason) and others.is_any_in(reason) { ruling.reason = none }
  }

  rulings
}
