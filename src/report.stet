// Words an audit for the dispatcher, as tables to read or as a sheet.
import csv
import unicode { Align }
import ./audit { Audit }
import ./claims { Claim }
import ./gaps { Gap }
import ./network { Network }
import ./period { stamp }
import ./shortfall { Citation, Reason }
import ./spans { Span }
import ./totals
import ./unclaimed { Unclaimed }
import ./verdicts { Finding, Verdict }

pub fn as_text(network: Network, claims: [Claim], audit: Audit) -> Text {
  sections: List<Text> = [
    claims_section(claims, audit),
    reasons_section(claims, audit),
    unclaimed_section(network, audit),
    contractors_section(claims, audit),
    summary(audit),
  ]
  sections.filter(each => not each.is_empty()).join("\n")
}

const length_headings: List<Text> = ["Claimed", "Supported", "Contradicted", "Unchecked"]

fn lengths(billed: Claim, finding: Finding) -> [Int; 4] {
  [billed.span.length(), finding.supported, finding.contradicted, finding.unchecked]
}

fn claims_section(claims: [Claim], audit: Audit) -> Text {
  var rows = List<List<Text>>()
  for at, billed in claims {
    finding = audit.findings[at]
    words: List<Text> = [
      billed.id,
      billed.truck,
      billed.road,
      billed.direction,
      finding.verdict.label,
    ]
    rows.push(words + lengths(billed, finding).map(km))
  }

  section("Claims (km)", ["Claim", "Truck", "Road", "Direction", "Verdict"], length_headings, rows)
}

fn reasons_section(claims: [Claim], audit: Audit) -> Text {
  var rows = List<List<Text>>()
  for at, finding in audit.findings {
    for reason in reasons(finding) { rows.push([claims[at].id, reason]) }
  }

  section("Where claims fall short", ["Claim", "Reason"], [], rows)
}

fn unclaimed_section(network: Network, audit: Audit) -> Text {
  var rows = List<List<Text>>()
  for work in audit.unclaimed {
    pass = audit.passes[work.pass]
    rows.push([
      pass.truck,
      network.roads[pass.road].id,
      pass.direction.name,
      stamp(pass.period.start),
      stamp(pass.period.end),
      stretches(work.plowed),
      km(spans.total(work.plowed)),
    ])
  }

  section(
    "Unclaimed work (km)",
    ["Truck", "Road", "Direction", "Start", "End", "Stretch"],
    ["Plowed"],
    rows,
  )
}

fn contractors_section(claims: [Claim], audit: Audit) -> Text {
  meters = List.filled_by(claims.size, at => lengths(claims[at], audit.findings[at]))
  var rows = List<List<Text>>()
  for contractor, sums in totals.by_contractor(claims, meters) {
    rows.push([contractor] + sums.map(km))
  }

  section("Totals (km)", ["Contractor"], length_headings, rows)
}

fn summary(audit: Audit) -> Text {
  counts = Verdict.all.map(
    verdict => "{audit.findings.count(each => each.verdict == verdict)} {verdict.label}"
  )
  unclaimed = audit.unclaimed.size.with_noun("pass has", "passes have")
  "{audit.findings.size.with_noun("claim", "claims")}: {counts.join(", ")}. {unclaimed} unclaimed work.\n"
}

// A table whose columns of words come before its columns of numbers. It's left out if it has no
// rows.
pub fn section(title: Str, words: [Text], numbers: [Text], rows: [List<Text>]) -> Text {
  if rows.is_empty() { return "" }
  alignments = List.filled(words.size, Align.left) + List.filled(numbers.size, Align.right)
  "{title}\n{unicode.format_table([words + numbers] + rows, alignments)}"
}

const sheet_columns: List<Text> = [
  "claim", "contractor", "truck", "road", "direction", "start", "end", "stretch_km", "verdict",
  "claimed_km", "supported_km", "contradicted_km", "unchecked_km", "unclaimed_km", "passes",
  "reasons",
]

// A row for each claim, and then one for each pass with unclaimed work.
pub fn as_csv(network: Network, claims: [Claim], audit: Audit) -> Text {
  var sheet = csv.Writer.for_people(',', line_ending: :lf)
  sheet.write_row(sheet_columns)
  for at, billed in claims {
    sheet.write_row(claim_row(billed, audit.findings[at], audit))
  }

  for work in audit.unclaimed { sheet.write_row(unclaimed_row(network, work, audit)) }
  sheet.take_text()
}

fn claim_row(billed: Claim, finding: Finding, audit: Audit) -> List<Text> {
  var row: List<Text> = [billed.id, billed.contractor, billed.truck, billed.road, billed.direction]
  row += [
    stamp(billed.period.start),
    stamp(billed.period.end),
    stretches([billed.span]),
    finding.verdict.label,
  ]
  row += lengths(billed, finding).map(km)
  row += ["", cite(finding.passes, audit), reasons(finding).join("; ")]
  row
}

fn unclaimed_row(network: Network, work: Unclaimed, audit: Audit) -> List<Text> {
  pass = audit.passes[work.pass]
  var row: List<Text> = ["", "", pass.truck, network.roads[pass.road].id, pass.direction.name]
  row += [stamp(pass.period.start), stamp(pass.period.end), stretches(work.plowed), "unclaimed"]
  row += ["", "", "", "", km(spans.total(work.plowed)), cite([work.pass], audit), ""]
  row
}

// Numbers each pass, and says when it began, so that it can be found in the fitted routes.
fn cite(passes: [Size], audit: Audit) -> Text {
  passes.sorted().map(pass => "P{pass + 1} at {stamp(audit.passes[pass].period.start)}").join("; ")
}

fn km(meters: Int) -> Text { "{meters / 1000}.{(meters % 1000).zero_pad(3)}" }

fn stretches(parts: [Span]) -> Text {
  parts.sorted_by(span => span.low).map(span => "{km(span.low)}-{km(span.high)}").join(" ")
}

pub fn reasons(finding: Finding) -> List<Text> {
  if finding.verdict is :supported { return [] }

  var lines = List<Text>()
  for reason in finding.reasons {
    // Two citations read alike if a claim's id is the very words for another contractor's.
    if reason is :shared_pass(_) | :already_billed(_) {
      lines.push_unique(describe(reason))
    } else {
      lines.push(describe(reason))
    }
  }

  lines
}

fn describe(reason: Reason) -> Text {
  match reason {
    :unmapped(why) => why.message
    :gap(gap) => describe_gap(gap)
    :lost(time) => "the truck's positions fit no route on the map at {stamp(time)}"
    :shared_pass(cited) =>
      "a stretch was plowed, but in the pass that supports {describe_claim(cited)}"
    :too_short => "a stretch is too short to tell from GPS noise"
    :blade_unsure => "a stretch was driven, but the positions don't show whether it was plowed"
    :rival_route => "a stretch may have been plowed, but another route fits slightly better"
    :between_positions => "a stretch is short enough to have been plowed between two positions"
    :already_billed(cited) => "the pass at that time already supports {describe_claim(cited)}"
    :blade_up => "the blade was up"
    :other_direction => "the truck plowed in the other direction"
    :elsewhere => "the truck's route leaves out a claimed stretch"
  }
}

fn describe_claim(cited: Citation) -> Text {
  match cited {
    :id(id) => id
    :another_contractors => "another contractor's claim"
  }
}

fn describe_gap(gap: Gap) -> Text {
  match (gap.after, gap.before) {
    (some(after), some(before)) => "no positions from {stamp(after)} to {stamp(before)}"
    (some(after), none) => "no positions after {stamp(after)}"
    (none, some(before)) => "no positions before {stamp(before)}"
    (none, none) => "the truck has no positions"
  }
}

expect km(0) == "0.000" and km(12_045) == "12.045"
