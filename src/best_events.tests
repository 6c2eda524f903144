fn scored(earned: Points, opponents: Points?) -> Performance {
  Performance { score: Score.exactly(earned), opponents }
}

fn best_two(performances: [Performance]) -> Total {
  total(
    List.filled_by(performances.size, event => Entry { event, performance: performances[event] }),
    2,
  )
}

test "only the best events count" {
  season = best_two([scored(3.5, 10), scored(1, 20), scored(4, 7.5)])
  expect season.counted.map(entry => entry.event) == [0, 2]
  expect season.score == Score.exactly(7.5) and season.opponents == 17.5
}

test "a pupil with too few events counts them all" {
  expect best_two([scored(0.5, 3)]).score == Score.exactly(0.5)
  expect best_two([]).score == Score.exactly(0)
}

test "of two events with the same points, the one with stronger opponents counts" {
  expect best_two([scored(3, 9), scored(3, 8), scored(4, 1)]).opponents == 10
  expect best_two([scored(3, 8), scored(3, 9), scored(4, 1)]).opponents == 10
  expect best_two([scored(3, none), scored(3, 9), scored(4, 1)]).opponents is none
}

test "an unresolved game in a dropped event matters only if that event could come to count" {
  open = Performance { score: Score { low: 1.5, high: 2.5 }, opponents: none }

  out_of_reach = best_two([open, scored(3, 9), scored(4, 1)])
  expect out_of_reach.score == Score.exactly(7) and out_of_reach.opponents == 10

  in_reach = best_two([open, scored(2, 9), scored(4, 1)])
  expect in_reach.score == Score { low: 6, high: 6.5 } and in_reach.opponents is none
}

test "one more event never costs a pupil points" (half_points: List<u8>, extra: u8) {
  before = half_points.map(halves => scored(Points.units(5 * Int(halves)), 0))
  after = before + [scored(Points.units(5 * Int(extra)), 0)]
  expect best_two(after).score.low >= best_two(before).score.low
}
