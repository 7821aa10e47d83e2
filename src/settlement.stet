// Turns an audit's findings into money: what to pay, hold and refuse of each claim.
import ./audit { Audit }
import ./claims { Claim }
import ./excerpt { are_rows_of }
import ./network { Network }
import ./rates { Money, Rate, is_worth, worth }
import ./rulings { Decision, Ruling }
import ./stand_ins
import ./tolerances { Tolerances }
import ./trail { Trail }
import ./verdicts { Finding, accuses_nobody, adds_up, is_unwatched }

pub data Split { price: Money, pay: Money, hold: Money, refuse: Money }

spec fn Split.is_whole(self) -> Bool {
  @pay >= 0 and @hold >= 0 and @refuse >= 0 and @pay + @hold + @refuse == @price
}

// `stand_in` is a pass's index in the audit.
pub data Payment { rate: Rate, split: Split, stand_in: Size?, ruling: Ruling? }

// Settles the claims at these `rows`. `rates` and the result have an item for each, in the same
// order. The other claims need no rate, but still take their stand-ins.
pub fn settle(
  claims: [Claim],
  audit: Audit,
  rows: [Size],
  rates: [Rate],
  rulings: Map<Text, Ruling>,
  tolerances: Tolerances,
) -> List<Payment> {
  proved require audit.findings.size == claims.size and rates.size == rows.size
  proved require every at, finding in audit.findings { adds_up(finding, claims[at]) }
  proved require are_rows_of(rows, claims)
  claim result.size == rows.size

  // Pay, hold and refuse are never negative, and add up to the worth of the claimed length.
  claim every at, payment in result {
    payment.split.is_whole()
      and is_worth(payment.split.price, claims[rows[at]].span.length(), rates[at])
  }

  // Without a ruling, only a claim that has contradicted meters loses anything.
  claim every at, payment in result {
    if accuses_nobody(audit.findings[rows[at]]) and not rulings.has(claims[rows[at]].id) {
      payment.split.refuse == 0
    }
  }

  // No ruling takes away the pay for work that was seen, and a supported claim is paid in full.
  claim every at, payment in result {
    finding = audit.findings[rows[at]]
    if finding.verdict is :partial { payment.split.pay >= worth(finding.supported, rates[at]) }
  }

  claim every at, payment in result {
    if audit.findings[rows[at]].verdict is :supported { payment.split.pay == payment.split.price }
  }

  // Only a ruling pays a claim that's contradicted or impossible to check.
  claim every at, payment in result {
    if audit.findings[rows[at]].verdict is :contradicted | :uncheckable
        and not rulings.has(claims[rows[at]].id) {
      payment.split.pay == 0
    }
  }

  // One observed pass supports, or stands in for, at most one claim.
  claim every at, payment in result {
    if payment.stand_in is some(pass) {
      (every earlier in 0..at { result[earlier].stand_in != pass })
        and every finding in audit.findings { not finding.passes.has(pass) }
    }
  }

  chosen = stand_ins.choose(claims, audit, tolerances)
  List.filled_by(rows.size, at => {
    row = rows[at]
    var split = split_price(claims[row].span.length(), audit.findings[row], rates[at], tolerances)
    if chosen[row] is not none { split = split.held_in_full() }
    ruling = rulings.get(claims[row].id)
    if ruling is some(given) { split = split.ruled(given.decision) }
    Payment { rate: rates[at], split, stand_in: chosen[row], ruling }
  })
}

// Without a ruling, nothing is refused on a claim whose times a long gap touches.
pub proof fn a_long_gap_costs_nothing(
  network: Network,
  trails: Map<Text, Trail>,
  claims: [Claim],
  found: Audit,
  rows: [Size],
  rates: [Rate],
  rulings: Map<Text, Ruling>,
  tolerances: Tolerances,
) {
  require rates.size == rows.size and are_rows_of(rows, claims)
  require every _, fitted in trails { fitted.is_witnessed(tolerances.max_gap) }
  require identical(found, audit.audit(network, trails, claims, tolerances))
  claim every at, payment in settle(claims, found, rows, rates, rulings, tolerances) {
    if is_unwatched(claims[rows[at]], trails, tolerances) and not rulings.has(claims[rows[at]].id) {
      payment.split.refuse == 0
    }
  }
}

// A claim's payment is the same whichever others are settled with it, and whatever their rates and
// rulings are. So it gives away nobody else's money, and a pass can't stand in once for each
// contractor.
pub proof fn a_payment_is_the_claims_own(
  claims: [Claim],
  found: Audit,
  rows: [Size],
  other_rows: [Size],
  rates: [Rate],
  other_rates: [Rate],
  rulings: Map<Text, Ruling>,
  other_rulings: Map<Text, Ruling>,
  tolerances: Tolerances,
) {
  require found.findings.size == claims.size
  require every at, finding in found.findings { adds_up(finding, claims[at]) }
  require rates.size == rows.size and are_rows_of(rows, claims)
  require other_rates.size == other_rows.size and are_rows_of(other_rows, claims)
  claim every at, payment in settle(claims, found, rows, rates, rulings, tolerances) {
    id = claims[rows[at]].id
    every other_at, other in settle(
      claims, found, other_rows, other_rates, other_rulings, tolerances,
    ) {
      if rows[at] == other_rows[other_at]
          and rates[at] == other_rates[other_at]
          and rulings.get(id) == other_rulings.get(id) {
        payment == other
      }
    }
  }
}

fn split_price(claimed: Size, finding: Finding, rate: Rate, tolerances: Tolerances) -> Split {
  (paid, held) = meters_paid_and_held(claimed, finding, tolerances)

  // Rounding the running totals, and not the three parts, keeps a cent from being made or lost.
  (pay, kept, price) = (worth(paid, rate), worth(paid + held, rate), worth(claimed, rate))
  Split { price, pay, hold: kept - pay, refuse: price - kept }
}

fn meters_paid_and_held(claimed: Size, finding: Finding, tolerances: Tolerances) -> (Int, Int) {
  Finding { supported, unchecked, .. } = finding
  is_noise = unchecked <= tolerances.length_error()
  match finding.verdict {
    :supported => (claimed, 0)
    :uncheckable => (0, claimed)
    :partial if is_noise => (supported + unchecked, 0)
    :partial => (supported, unchecked)
    :contradicted if is_noise => (0, 0)
    :contradicted => (0, unchecked)
  }
}

fn Split.held_in_full(self) -> Split { Split { price: @price, pay: 0, hold: @price, refuse: 0 } }

fn Split.ruled(self, decision: Decision) -> Split {
  match decision {
    :pay => Split { price: @price, pay: @price, hold: 0, refuse: 0 }
    :refuse => Split { ..self, hold: 0, refuse: @refuse + @hold }
  }
}
