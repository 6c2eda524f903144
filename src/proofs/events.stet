part of events

spec fn are_scores_of(scores: Map<PupilId, Score>, event: [Round]) -> Bool {
  every pupil: PupilId {
    if took_part(event, pupil) {
      scores.get(pupil) is some(score)
        and score.low == confirmed_points(event, pupil)
        and score.high == possible_points(event, pupil)
    }
  }
}

proof fn exact_when_settled(event: [Round], pupil: PupilId) {
  claim 0 <= confirmed_points(event, pupil) <= possible_points(event, pupil)
  claim (confirmed_points(event, pupil) == possible_points(event, pupil))
    == is_settled(event, pupil)
}

proof fn performance_is_right(
  event: [Round],
  pupil: PupilId,
  outcomes: [Outcome],
  scores: Map<PupilId, Score>,
) {
  require took_part(event, pupil), are_scores_of(scores, event)
  require outcomes == event.map(round => round.outcome(pupil))

  claim if performance_of(pupil, outcomes, scores) returns performance {
    performance.is_of(event, pupil)
  }

  prove every other: PupilId {
    if took_part(event, other) { scores[other].is_exact() == is_settled(event, other) }
  } by {
    exact_when_settled(event, other)
  }

  prove every round in event {
    if counted_opponent(pupil, round.outcome(pupil)) is some(counted) { round.has_player(counted) }
  }

  prove every round in event {
    looked_up(counted_opponent(pupil, round.outcome(pupil)), scores)
      == tiebreak_from(round.outcome(pupil), event, pupil)
  }
}
