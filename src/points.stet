// Chess points, and scores that unresolved games may still raise.

// A decimal, so that half points are exact.
pub type Points = Decimal(1)

// `low` is what's confirmed, and `high` is what it becomes if every unresolved game is won.
pub data Score { low: Points, high: Points }

pub fn Score.exactly(points: Points) -> Score { Score { low: points, high: points } }

pub fn Score.is_exact(self) -> Bool { @low == @high }

pub fn Score.could_be(self, points: Points) -> Bool { @low <= points <= @high }

// Whether deciding some or all of the unresolved games could turn this score into the other.
pub spec fn Score.could_become(self, later: Score) -> Bool {
  @low <= later.low <= later.high <= @high
}

pub fn total(scores: [Score]) -> Score {
  Score { low: scores.sum(score => score.low), high: scores.sum(score => score.high) }
}

test "half points add up exactly" {
  expect total(List.filled(1001, Score.exactly(0.5))) == Score.exactly(500.5)
  expect total([Score.exactly(0.5), Score { low: 0, high: 1 }]) == Score { low: 0.5, high: 1.5 }
  expect total([]) == Score.exactly(0)
}
