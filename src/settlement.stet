// Turns an audit's findings into money: what to pay, hold and refuse of each claim.
import ./audit { Audit, Finding }
import ./claims { Claim }
import ./rates { Money, Rate, worth }
import ./rulings { Decision, Ruling }
import ./stand_ins
import ./tolerances { Tolerances }

// `pay`, `hold` and `refuse` add up to `price`.
pub data Split { price: Money, pay: Money, hold: Money, refuse: Money }

// `stand_in` is a pass's index in the audit.
pub data Payment { rate: Rate, split: Split, stand_in: Size?, ruling: Ruling? }

// `rates` and the result have an item for each claim, in the same order.
pub fn settle(
  claims: [Claim],
  audit: Audit,
  rates: [Rate],
  rulings: Map<Text, Ruling>,
  tolerances: Tolerances,
) -> List<Payment> {
  chosen = stand_ins.choose(claims, audit, tolerances)
  List.filled_by(claims.size, at => {
    var split = split_price(claims[at].span.length(), audit.findings[at], rates[at], tolerances)
    if chosen[at] is not none { split = split.held_in_full() }
    ruling = rulings.get(claims[at].id)
    if ruling is some(given) { split = split.ruled(given.decision) }
    Payment { rate: rates[at], split, stand_in: chosen[at], ruling }
  })
}

fn split_price(claimed: Size, finding: Finding, rate: Rate, tolerances: Tolerances) -> Split {
  (paid, held) = meters_paid_and_held(claimed, finding, tolerances)

  // Rounding the running totals, and not the three parts, keeps a cent from being made or lost.
  (pay, kept, price) = (worth(paid, rate), worth(paid + held, rate), worth(claimed, rate))
  Split { price, pay, hold: kept - pay, refuse: price - kept }
}

fn meters_paid_and_held(claimed: Size, finding: Finding, tolerances: Tolerances) -> (Int, Int) {
  Finding { supported, unchecked, .. } = finding
  is_noise = unchecked <= tolerances.length_error()
  match finding.verdict {
    :supported => (claimed, 0)
    :uncheckable => (0, claimed)
    :partial if is_noise => (supported + unchecked, 0)
    :contradicted if is_noise => (supported, 0)
    :partial | :contradicted => (supported, unchecked)
  }
}

fn Split.held_in_full(self) -> Split { Split { price: @price, pay: 0, hold: @price, refuse: 0 } }

fn Split.ruled(self, decision: Decision) -> Split {
  match decision {
    :pay => Split { price: @price, pay: @price, hold: 0, refuse: 0 }
    :refuse => Split { ..self, hold: 0, refuse: @refuse + @hold }
  }
}
