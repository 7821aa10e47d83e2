// Words a settlement for the dispatcher, as tables to read or as a sheet.
import csv
import ./audit { Audit }
import ./claims { Claim }
import ./period { stamp }
import ./rates { Money }
import ./report { reasons, section }
import ./settlement { Payment }
import ./totals

// There's a finding and a payment for each claim, in the same order.
pub data Statement { claims: [Claim], audit: read Audit, payments: [Payment] }

pub fn Statement.as_text(self) -> Text {
  sections: List<Text> = [@payments_section(), @notes_section(), @totals_section(), @summary()]
  sections.filter(each => not each.is_empty()).join("\n")
}

const amount_headings: List<Text> = ["Price", "Pay", "Hold", "Refuse"]

fn cents(payment: Payment) -> [Int; 4] {
  split = payment.split
  [split.price.units, split.pay.units, split.hold.units, split.refuse.units]
}

fn money(amount: Int) -> Text { Money.units(amount).text() }

fn Statement.payments_section(self) -> Text {
  rows = List.filled_by(@claims.size, at => @row(at))
  section("Payments", ["Claim", "Contractor", "Verdict"], ["Rate"] + amount_headings, rows)
}

fn Statement.notes_section(self) -> Text {
  var rows = List<List<Text>>()
  for at, billed in @claims {
    for note in @notes(at) { rows.push([billed.id, note]) }
  }

  section("Notes", ["Claim", "Note"], [], rows)
}

fn Statement.totals_section(self) -> Text {
  var rows = List<List<Text>>()
  for contractor, sums in totals.by_contractor(@claims, @payments.map(cents)) {
    rows.push([contractor] + sums.map(money))
  }

  section("Totals", ["Contractor"], amount_headings, rows)
}

fn Statement.summary(self) -> Text {
  pay = @payments.sum(each => each.split.pay)
  hold = @payments.sum(each => each.split.hold)
  refuse = @payments.sum(each => each.split.refuse)
  "{@claims.size.with_noun("claim", "claims")}: pay {pay}, hold {hold}, refuse {refuse}.\n"
}

const sheet_columns: List<Text> = [
  "claim", "contractor", "verdict", "per_km", "price", "pay", "hold", "refuse", "notes",
]

pub fn Statement.as_csv(self) -> Text {
  var sheet = csv.Writer.for_people(',', line_ending: :lf)
  sheet.write_row(sheet_columns)
  for at in 0..@claims.size { sheet.write_row(@row(at) + [@notes(at).join("; ")]) }
  sheet.take_text()
}

fn Statement.row(self, at: Size) -> List<Text> {
  (billed, payment) = (@claims[at], @payments[at])
  words: List<Text> = [billed.id, billed.contractor, @audit.findings[at].verdict.label]
  words + [payment.rate.text()] + cents(payment).map(money)
}

fn Statement.notes(self, at: Size) -> List<Text> {
  var notes = reasons(@audit.findings[at])
  if @claims[at].span.length() == 0 { notes.push("there is no length to price") }
  if @payments[at].stand_in is some(pass) {
    notes.push("may be the unclaimed pass at {stamp(@audit.passes[pass].period.start)}")
  }

  if @payments[at].ruling is some(ruling) {
    reason = ruling.reason else "the reason is left out, as it names another contractor"
    notes.push("ruled {ruling.decision.name}: {reason}")
  }

  notes
}
