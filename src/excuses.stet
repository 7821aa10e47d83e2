// Keeps a row from being blamed for a double bill when the row that got its pass may have had a
// drive of its own that went unseen. That row may in turn have lost its pass, so excuses spread.
import ./ledger { Ledger }
import ./spans { Span }

// For each pass, the stretches that may really be another row's, and so don't show that the other
// row bills them twice. They are those that are spare, and those that the pass's claim may have
// plowed unseen, or in a pass that is itself excused there.
pub fn spread(ledger: Ledger) -> List<List<Span>> {
  passes_of = ledger.pairing.passes_of
  others_of = List.filled_by(ledger.claims.size, at => ledger.suited(at))
  contested = Set.of(others_of.flat_map(others => others))
  holders = List
    .filled_by(ledger.claims.size, at => at)
    .filter(at => passes_of[at].any(pass => contested.has(pass)))

  var excused = copy ledger.spare
  for at in holders {
    _ = excuse(ledger, edit excused, passes_of[at], unseen(ledger, at))
  }

  loop {
    var is_settled = true
    for at in holders {
      stretch = ledger.claims[at].span
      stretches: List<Span> = if others_of[at].any(
        pass => may_be_misheld(ledger, excused, pass, stretch)
      ) {
        [stretch]
      } else {
        (passes_of[at] + others_of[at]).flat_map(pass => excused[pass])
      }

      if excuse(ledger, edit excused, passes_of[at], stretches) { is_settled = false }
    }

    if is_settled { return excused }
  }
}

// Excuses what these passes plowed of the stretches, and returns whether any of that is new.
fn excuse(ledger: Ledger, edit excused: [List<Span>], held: [Size], stretches: [Span]) -> Bool {
  var is_new = false
  for pass in held {
    added = spans.outside(spans.inside(ledger.passes[pass].plowed, stretches), excused[pass])
    if not added.is_empty() { is_new = true }
    excused[pass] += added
  }

  is_new
}

// The pass touches the stretch, and went to a claim that may have plowed none of it.
fn may_be_misheld(ledger: Ledger, excused: [List<Span>], pass: Size, stretch: Span) -> Bool {
  plowed = ledger.passes[pass].plowed
  ledger.pairing.claim_of[pass] is not none
    and spans.total(excused[pass]) == spans.total(plowed)
    and plowed.any(span => span.overlaps(stretch))
}

// The parts of a claim's stretch that its truck may have plowed without that showing in any pass,
// as in a long gap or with its blade unreported.
fn unseen(ledger: Ledger, row: Size) -> List<Span> {
  evidence = ledger.evidence(row) else panic("a row that has a pass is on the map, and has a trail")
  stretch = ledger.claims[row].span
  if evidence.blindness(stretch) is not none { return [stretch] }
  spans.outside([stretch], evidence.undone([stretch]))
}
