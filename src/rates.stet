// What the county pays its contractors for a kilometer, read from CSV.
import csv
import ./claims { Claim }
import ./sheet { Name }

pub type Money = Decimal(2)
pub type Rate = Money where 0.01 <= it <= 100_000

// With no `truck` or no `road`, a rate is for any.
pub data Scope { contractor: Text, truck: Text? = none, road: Text? = none }

pub data Rates { by_scope: Map<Scope, Rate> }

data Row { contractor: Name, truck: Text?, road: Text?, per_km: Text }
Row is csv.Csv

table column_meant_by(first_word: Str) -> Literal? {
  "truck" => "truck"
  "road"  => "road"
  else    => none
}

pub fn parse(text: Str) -> Rates {
  sheet.refuse_misspellings(text, column_meant_by)

  var by_scope = Map<Scope, Rate>()
  sheet.each_row<Row>(text, ["truck", "road"], (row, line) => {
    rate = parse_rate(row.per_km) else fail csv.RecordError {
      column: "per_km",
      line,
      message: "must be from 0.01 to 100000, with at most two decimals",
    }

    scope = Scope { contractor: row.contractor, truck: row.truck, road: row.road }
    if by_scope.has(scope) {
      fail csv.RecordError {
        column: "per_km",
        line,
        message: "is a second rate for the same contractor, truck and road",
      }
    }

    by_scope[scope] = rate
  })

  Rates { by_scope }
}

// `Money.read` alone would take an exponent, and 1.500, which some write for 1500.
fn parse_rate(text: Str) -> Rate? {
  if not text.bytes.all(byte => byte.is_digit() or byte == '.') { return none }
  if text.cut('.').1 is some(decimals) and decimals.size > 2 { return none }
  Rate.of(try Money.read(text))
}

pub fn Rates.contractors(self) -> Set<Text> {
  Set.of(@by_scope.map((scope, _) => scope.contractor))
}

pub data NoRate { billed: Claim }

pub NoRate is Shown {
  fn text(self) -> LogLine {
    Claim { id, contractor, truck, road, .. } = @billed
    "claim {id} has no rate (contractor {contractor}, truck {truck}, road {road})"
  }
}

// Returns each claim's rate, in the same order, or fails at the first that has none.
pub fn Rates.for_claims(self, claims: [Claim]) -> List<Rate> {
  // Nobody is shown, or paid at, another contractor's rate.
  claim if succeeds {
    every at, rate in result {
      any scope, agreed in @by_scope {
        scope.contractor == claims[at].contractor and agreed == rate
      }
    }
  }

  claims.map(billed => @for_claim(billed) else fail NoRate { billed })
}

fn Rates.for_claim(self, billed: Claim) -> Rate? {
  Claim { contractor, truck, road, .. } = billed
  @by_scope.get(Scope { contractor, truck, road })
    else @by_scope.get(Scope { contractor, road })
    else @by_scope.get(Scope { contractor, truck })
    else @by_scope.get(Scope { contractor })
}

// The amount is the nearest cent to what the meters cost, and the higher one if two are as near.
pub spec fn is_worth(amount: Money, meters: Int, rate: Rate) -> Bool {
  -500 < 1000 * amount.units - meters * rate.units <= 500
}

pub fn worth(meters: Size, rate: Rate) -> Money {
  claim is_worth(result, meters, rate)

  Money.units((meters * rate.units + 500) / 1000)
}
