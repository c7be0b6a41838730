// Failed money, and where it went. Only this module can make one, so the claim below holds for
// every episode and every total.
import json { Json }

pub type Cents = Int where 0 <= it

pub type Amounts {
  pub readonly failed: Cents,
  pub readonly recovered: Cents,
  pub readonly lost: Cents,
  pub readonly open: Cents,
}
  claim @failed == @recovered + @lost + @open

pub Amounts is Json

pub fn Amounts.new(recovered: Cents = 0, lost: Cents = 0, open: Cents = 0) -> Amounts {
  Amounts { failed: recovered + lost + open, recovered, lost, open }
}

pub fn Amounts.plus(self, other: Amounts) -> Amounts {
  claim result.is_sum_of(self, other)

  Amounts(@recovered + other.recovered, @lost + other.lost, @open + other.open)
}

pub spec fn Amounts.is_sum_of(self, a: Amounts, b: Amounts) -> Bool {
  @failed == a.failed + b.failed
    and @recovered == a.recovered + b.recovered
    and @lost == a.lost + b.lost
    and @open == a.open + b.open
}
