// Adds up a report's rows for each contractor.
import ./claims { Claim }

// `rows` has each claim's four numbers. Contractors come in the order of their first claims.
pub fn by_contractor(claims: [Claim], rows: [[Int; 4]]) -> Map<Text, [Int; 4]> {
  claim every name: Text {
    result.has(name) == claims.any(billed => billed.contractor == name)
  }

  claim every name, sums in result {
    every column in 0..4 {
      sums[column] == sum_of(name, column, claims, rows, claims.size)
    }
  }

  var totals = Map<Text, [Int; 4]>()
  for at, billed in claims {
    invariant every name: Text {
      every column in 0..4 {
        (totals.get(name) else [0; 4])[column] == sum_of(name, column, claims, rows, at)
      }
    }

    edit sums = totals.get_or_insert(billed.contractor, [0; 4])
    for column, number in rows[at] { sums[column] += number }
  }

  totals
}

// The sum of one column, over those of the first `count` rows that are this contractor's.
spec fn sum_of(name: Str, column: Int, claims: [Claim], rows: [[Int; 4]], count: Int) -> Int {
  range_list(0, count).sum(at => {
    is_theirs = claims.get(at) is some(billed) and billed.contractor == name
    if is_theirs and rows.get(at) is some(row) { row.get(column) else 0 } else { 0 }
  })
}
