import ./samples { lines_of }

fn event_of(sheets: List<Text>) -> Map<PupilId, Performance> {
  performances(sheets.map(sheet => Round(lines_of(sheet))))
}

const first_round = "ani win bab, bab loss ani, gor draw dav, dav draw gor"

test "a pupil's tiebreak is the total of their opponents' scores" {
  event = event_of([first_round, "ani win gor, gor loss ani, bab win dav, dav loss bab"])
  expect event["ani"] == Performance { score: Score.exactly(2), opponents: 1.5 }
  expect event["gor"] == Performance { score: Score.exactly(0.5), opponents: 2.5 }
}

test "an opponent's unresolved game leaves the tiebreak unresolved until it's corrected" {
  disputed = "ani win gor, gor loss ani, bab win dav, dav win bab"
  before = event_of([first_round, disputed])
  expect before["ani"] == Performance { score: Score.exactly(2), opponents: none }
  expect before["bab"] == Performance { score: Score { low: 0, high: 1 }, opponents: none }

  expect event_of([first_round, "{disputed}, bab loss dav #1"])["ani"].opponents == 0.5
  expect event_of([first_round, "{disputed}, dav loss bab #1"])["ani"].opponents == 1.5
}

test "a bye or a forfeit win counts the pupil's own score, and a missed round counts nothing" {
  event = event_of(["ani forfeit_win bab, bab forfeit_loss ani, gor bye", "ani half_bye, bab bye"])
  expect event["ani"] == Performance { score: Score.exactly(1.5), opponents: 3 }
  expect event["bab"] == Performance { score: Score.exactly(1), opponents: 1 }
  expect event["gor"] == Performance { score: Score.exactly(1), opponents: 1 }
}

test "a tiebreak doesn't depend on the games of someone who forfeited to the pupil" {
  event = event_of(["ani forfeit_win bab, bab forfeit_loss ani", "bab win gor, gor win bab"])
  expect event["ani"].opponents == 1
}
