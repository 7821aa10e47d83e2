// Judges one row: how many of its meters are supported, contradicted and unchecked, and why.
import ./claims { Claim }
import ./gaps { Gap, has_long_gap }
import ./ledger { Ledger }
import ./pairing { Coverage, coverage, meters_plowed }
import ./passes { Pass }
import ./shortfall { Evidence, OtherPass, Reason }
import ./spans { Span }
import ./tolerances { Tolerances }
import ./trail { Trail }

pub table Verdict | label: Str {
  supported       | "supported"
  partial         | "partial"
  contradicted    | "contradicted"
  uncheckable     | "impossible to check"
}

// The three lengths are in meters, and add up to the claimed length.
pub data Finding {
  verdict: Verdict,
  supported: Int,
  contradicted: Int,
  unchecked: Int,
  passes: List<Size>,
  reasons: List<Reason>,
}

pub spec fn adds_up(finding: Finding, billed: Claim) -> Bool {
  claimed = billed.span.high - billed.span.low
  0 <= finding.supported <= claimed
    and finding.contradicted >= 0
    and finding.unchecked >= 0
    and finding.supported + finding.contradicted + finding.unchecked == claimed
}

// README.md's table of verdicts. Whether more than noise may be hidden is left to the evidence.
pub spec fn is_fair(finding: Finding, tolerances: Tolerances) -> Bool {
  rest = finding.contradicted + finding.unchecked
  is_enough = 100 * finding.supported >= tolerances.enough * (finding.supported + rest)
  match finding.verdict {
    :supported => finding.supported > 0 and is_enough and finding.contradicted == 0
    :partial => finding.supported > 0 and not (is_enough and rest <= 10 * tolerances.gps_error)
    :contradicted => finding.supported == 0 and finding.contradicted > 0
    :uncheckable => finding.supported == 0 and finding.contradicted == 0
  }
}

pub spec fn accuses_nobody(finding: Finding) -> Bool {
  finding.contradicted == 0 and finding.verdict is not :contradicted
}

pub spec fn is_unwatched(billed: Claim, trails: Map<Text, Trail>, tolerances: Tolerances) -> Bool {
  trail = trails.get(billed.truck) else return true
  has_long_gap(trail.positions, billed.period.widened(tolerances.slack), tolerances.max_gap)
}

// `excused` is what `excuses.spread` found for this ledger.
pub fn judge(ledger: Ledger, row: Size, excused: [List<Span>]) -> Finding {
  claim result.passes
    == if ledger.claims[row].place is :mapped(_) and ledger.trails.has(ledger.claims[row].truck) {
      ledger.pairing.passes_of[row]
    } else {
      []
    }

  claim result.supported == meters_plowed(ledger.claims[row].span, ledger.passes, result.passes)
  claim adds_up(result, ledger.claims[row])
  claim is_fair(result, ledger.tolerances)
  claim if is_unwatched(ledger.claims[row], ledger.trails, ledger.tolerances) {
    accuses_nobody(result)
  }

  (billed, held) = (ledger.claims[row], ledger.pairing.passes_of[row])
  if billed.place is :unmapped(why) { return uncheckable(billed, :unmapped(why)) }
  evidence =
    ledger.evidence(row) else return uncheckable(billed, :gap(Gap { after: none, before: none }))

  // At first only spare plowing is in doubt. A claim that isn't contradicted even so needs no
  // excuse, and has reasons of its own to give.
  others = other_passes(ledger, row, in_doubt: ledger.spare)
  finding = weigh(evidence, others, billed, ledger.passes, held)
  if finding.contradicted == 0 or others.is_empty() { return finding }
  weigh(evidence, other_passes(ledger, row, in_doubt: excused), billed, ledger.passes, held)
}

// `in_doubt` has some stretches for each of the passes.
fn other_passes(ledger: Ledger, row: Size, in_doubt: [List<Span>]) -> List<OtherPass> {
  ledger.suited(row).map(pass => OtherPass {
    holder: ledger.pairing.claim_of[pass].map(holder => ledger.claims[holder].id),
    plowed: ledger.passes[pass].plowed,
    in_doubt: in_doubt[pass],
  })
}

fn uncheckable(billed: Claim, reason: Reason) -> Finding {
  Finding {
    verdict: :uncheckable,
    supported: 0,
    contradicted: 0,
    unchecked: billed.span.length(),
    passes: [],
    reasons: [reason],
  }
}

fn weigh(
  evidence: Evidence,
  others: [OtherPass],
  billed: Claim,
  passes: [Pass],
  held: [Size],
) -> Finding {
  claim result.passes == held
  claim result.supported == meters_plowed(billed.span, passes, held)
  claim adds_up(result, billed)
  claim is_fair(result, evidence.tolerances)
  claim if has_long_gap(evidence.trail.positions, evidence.window, evidence.tolerances.max_gap) {
    accuses_nobody(result)
  }

  claimed = billed.span.length()
  Coverage { supported, missing } = coverage(billed, passes, held)
  shortfall = evidence.explain(missing, others)
  on_map = min(billed.span.high, evidence.road.length) - billed.span.low
  is_all_undone = supported == 0 and shortfall.undone == on_map
  falls_short = is_all_undone or shortfall.undone > evidence.tolerances.length_error()

  var contradicted = 0, reasons = copy shortfall.doubts
  if falls_short {
    if evidence.blindness(billed.span) is some(reason) {
      reasons = shortfall.faults.filter(fault => fault is not :elsewhere) + reasons
      reasons.push_unique(reason)
    } else {
      contradicted = shortfall.undone
      reasons = shortfall.faults + reasons
    }
  }

  if reasons.is_empty() and supported < claimed { reasons.push(:too_short) }

  is_enough = not falls_short and supported * 100 >= claimed * evidence.tolerances.enough
  Finding {
    verdict: verdict(is_enough, supported > 0, contradicted > 0),
    supported,
    contradicted,
    unchecked: claimed - supported - contradicted,
    passes: held,
    reasons,
  }
}

table verdict(is_enough: Bool, is_any_supported: Bool, is_any_contradicted: Bool) -> Verdict {
  true | true  | false => :supported
  _    | true  | _     => :partial
  _    | false | true  => :contradicted
  _    | false | false => :uncheckable
}
