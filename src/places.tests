fn merit_of(earned: Points, meetings: Points?, opponents: Points?) -> Merit {
  Merit { score: Score.exactly(earned), meetings, opponents, has_result: true }
}

fn between(low: Points, high: Points) -> Merit {
  Merit { score: Score { low, high }, meetings: none, opponents: none, has_result: true }
}

// Returns each one's span of places, with "?" after one that's provisional.
fn spans(field: [Merit]) -> Text {
  found = field.map(merit => place(merit, field))
  found
    .map(span => "{span.first}-{span.last}{if span.is_provisional { "?" } else { "" }}")
    .join(" ")
}

test "points come first, then direct meetings, and then opponents' scores" {
  field = [merit_of(3, 0, 20), merit_of(3, 1, 5), merit_of(3.5, 0, 0), merit_of(3, 1, 5.5)]
  expect spans(field) == "4-4 3-3 1-1 2-2"
}

test "pupils who are level on everything share their places" {
  expect spans([merit_of(3, 0, 5), merit_of(3, 0, 5), merit_of(2, 0, 5)]) == "1-2 1-2 3-3"
}

test "an unresolved tiebreak makes places provisional only where it's needed" {
  expect spans([merit_of(3, 0, none), merit_of(3, 0, 5)]) == "1-2? 1-2?"
  expect spans([merit_of(3, none, 9), merit_of(3, none, 5)]) == "1-2? 1-2?"
  expect spans([merit_of(3, 1, none), merit_of(3, 0, none), merit_of(2, none, none)])
    == "1-1 2-2 3-3"
}

test "an unresolved game makes places provisional only within its reach" {
  expect spans([merit_of(4, 0, 5), merit_of(3, 0, 5), between(2, 3)]) == "1-1 2-3? 2-3?"
  expect spans([between(4, 5), merit_of(3, 0, 5)]) == "1-1 2-2"
}
