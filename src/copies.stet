// Finds the copied rows that bill nothing new, so that they can be kept from competing for passes.
// The only way to tell is to try the sheet without them. repeats.stet says what a copy is, and what
// pairing does about those that remain.
import ./claims { Claim }
import ./excuses
import ./ledger { Ledger }
import ./network { Network }
import ./pairing
import ./passes { Pass }
import ./period { Period }
import ./repeats { Identical }
import ./spans { Span }
import ./tolerances { Tolerances }
import ./trail { Trail }
import ./unclaimed
import ./verdicts

pub fn needless(
  network: Network,
  trails: Map<Text, Trail>,
  claims: [Claim],
  passes: [Pass],
  tolerances: Tolerances,
) -> Set<Size> {
  var found = Set<Size>()
  for group in pairing.groups(claims, passes) {
    rows = group.claims.map(at => claims[at])
    sets = repeats.identical_rows(List.filled_by(rows.size, at => Size(at)), rows)
    if sets.is_empty() { continue }
    own = group.passes.map(at => passes[at])
    sheet = RoadSheet { network, trails, rows, passes: own, tolerances }
    found.extend(sheet.to_leave_out(sets).map(at => group.claims[at]))
  }

  found
}

// One truck's rows and passes on one road. No others compete with them, so they're tried alone.
data RoadSheet {
  network: read Network,
  trails: read Map<Text, Trail>,
  rows: [Claim],
  passes: [Pass],
  tolerances: Tolerances,
}

// The copies that the other rows add up without, if any are found.
fn RoadSheet.to_leave_out(self, sets: [Identical]) -> List<Size> {
  if supports_all_but(@paired_without([]), []) { return [] }

  spells = @spells()
  suspects = sets.map(set => set.rows[set.rows.size - 1]).sorted()
  for row in suspects.reversed() {
    if may_balance(spells, @rows[row], @tolerances) and @adds_up_without([row]) { return [row] }
  }

  // There may be several, as when a whole sheet is sent twice. Trying each choice would take too
  // long, so guess from what's spare without any copies.
  all = sets.flat_map(set => copy set.copies()).sorted()
  if all.size == 1 { return [] }
  bare = @paired_without(all)
  var guesses: List<List<Size>> = [surplus(bare, all), idle(bare, all)]
  guesses.dedup()
  copy guesses.first_where(rows => rows.size > 1 and @adds_up_without(rows)) else []
}

fn RoadSheet.paired_without(self, left_out: [Size]) -> Ledger {
  Ledger(@network, @trails, @rows, @passes, Set.of(left_out), @tolerances)
}

// Without these rows, all the others are supported, and no plowing is unclaimed.
fn RoadSheet.adds_up_without(self, left_out: [Size]) -> Bool {
  rest = @paired_without(left_out)
  unclaimed.list(rest).is_empty() and supports_all_but(rest, left_out)
}

fn supports_all_but(ledger: Ledger, left_out: [Size]) -> Bool {
  skipped = Set.of(left_out)
  rows = List.filled_by(ledger.claims.size, at => Size(at)).filter(row => not skipped.has(row))
  if rows.any(row => ledger.pairing.passes_of[row].is_empty()) { return false }
  excused = excuses.spread(ledger)
  rows.all(row => verdicts.judge(ledger, row, excused).verdict is :supported)
}

// The rest of these rows, once the first of them have billed about as many meters as are spare.
fn surplus(ledger: Ledger, rows: [Size]) -> List<Size> {
  var left = ledger.spare.sum(plowed => spans.total(plowed))
  for at, row in rows {
    length = ledger.claims[row].span.length()
    if 2 * left <= length { return copy rows[at..] }
    left -= length
  }

  []
}

// Shares out the spare plowing among the rows that it suits, longest first, and returns those that
// get at most half of their stretch.
fn idle(ledger: Ledger, rows: [Size]) -> List<Size> {
  var spare = copy ledger.spare, found = List<Size>()
  for row in rows.sorted_by(at => -ledger.claims[at].span.length()) {
    billed = ledger.claims[row]
    var wanted: List<Span> = [billed.span]
    for pass in ledger.suited(row) {
      (wanted, spare[pass]) =
        (spans.outside(wanted, spare[pass]), spans.outside(spare[pass], wanted))
    }

    if 2 * spans.total(wanted) >= billed.span.length() { found.push(row) }
  }

  found.sorted()
}

// Counts the rows and passes that follow on from each other in time, and their meters. A row can
// only get the passes of its own spell.
data Spell { period: Period, rows: Int = 0, claimed: Int = 0, passes: Int = 0, plowed: Int = 0 }

fn RoadSheet.spells(self) -> List<Spell> {
  of_rows = @rows.map(each => {
    Spell { period: each.period.widened(@tolerances.slack), rows: 1, claimed: each.span.length() }
  })

  of_passes =
    @passes.map(each => Spell { period: each.period, passes: 1, plowed: spans.total(each.plowed) })

  var spells = List<Spell>()
  for each in (of_rows + of_passes).sorted_by(spell => spell.period.start) {
    if edit spells.last() is some(open) and open.period.overlaps(each.period) {
      open.period.end = max(open.period.end, each.period.end)
      open.rows += each.rows
      open.claimed += each.claimed
      open.passes += each.passes
      open.plowed += each.plowed
    } else {
      spells.push(each)
    }
  }

  spells
}

// Pairing a long sheet again for each copy would be slow. This rules out most of them by counting:
// without the copy, each spell needs enough plowing for its rows, and enough rows for its plowing.
fn may_balance(spells: [Spell], left_out: Claim, tolerances: Tolerances) -> Bool {
  spells.all(spell => {
    removed = Int(spell.period.overlaps(left_out.period))
    claimed = spell.claimed - removed * left_out.span.length()
    spell.rows - removed <= spell.passes
      and claimed * tolerances.enough <= 100 * spell.plowed
      and spell.plowed - spell.passes * tolerances.length_error() <= claimed
  })
}
