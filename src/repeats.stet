// Finds the rows that bill the same work as each other.
//
// Twins have the same truck, road, direction and stretch. If they have the same times too, they're
// identical: the first is the original, and the rest are its copies. A copy may be honest, since a
// row's times can take in several trips. Two steps keep a false one from taking other rows' passes:
//
// 1. Before pairing, copies.stet leaves out a copy if all the other rows add up without it. That
//    protects every row for the truck and road, but does nothing if any of them falls short anyway.
// 2. During pairing, twins.stet lets an original choose before its remaining copies, if they have
//    just one trip between them. That protects only the original, but needs nothing to add up.
import ./claims { Claim }

// The sets of two or more twins. The `rows` are indexes of one truck's `claims`, in sheet order.
pub fn twins(rows: [Size], claims: [Claim]) -> List<List<Size>> {
  sets_by(rows, row => (claims[row].place, claims[row].span))
}

// Two or more identical rows.
pub type Identical { pub readonly rows: List<Size> }

pub fn Identical.original(self) -> Size { @rows[0] }

pub fn Identical.copies(self) -> [Size] { @rows[1..] }

// The `rows` are as for `twins`.
pub fn identical_rows(rows: [Size], claims: [Claim]) -> List<Identical> {
  sets = sets_by(rows, row => (claims[row].place, claims[row].span, claims[row].period))
  sets.map(set => Identical { rows: set })
}

fn sets_by<K: Key + Copy>(rows: [Size], key: fn(Size) -> K) -> List<List<Size>> {
  rows.group_by(key).values().filter(set => set.size > 1)
}
