// Lists the plowing that supports no claim.
import ./ledger { Ledger }
import ./network { Network }
import ./passes { Pass }
import ./spans { Span, length_of }
import ./tolerances { Tolerances }

pub data Unclaimed { pass: Size, plowed: List<Span> }

pub spec fn is_scrap(length: Int, network: Network, pass: Pass, tolerances: Tolerances) -> Bool {
  road = network.roads.get(Int(pass.road)) else return false
  length <= 10 * tolerances.gps_error and 2 * length <= road.length
}

// Scraps that noise could account for are left out, unless they're most of a short road.
pub fn list(ledger: Ledger) -> List<Unclaimed> {
  claim every at in 1..result.size { result[at - 1].pass < result[at].pass }
  claim every work in result {
    work.pass < ledger.spare.size and work.plowed == ledger.spare[work.pass]
  }

  claim every at, plowed in ledger.spare {
    result.any(work => work.pass == at)
      or (ledger.passes.get(at) is some(pass)
        and is_scrap(length_of(plowed), ledger.network, pass, ledger.tolerances))
  }

  var found = List<Unclaimed>()
  for pass, plowed in ledger.spare {
    length = spans.total(plowed)
    if length > ledger.tolerances.length_error()
        or length > ledger.network.roads[ledger.passes[pass].road].length / 2 {
      found.push(Unclaimed { pass, plowed })
    }
  }

  found
}
