part of events

spec fn are_scores_of(scores: Map<PupilId, Score>, event: [Round]) -> Bool {
  every pupil: PupilId {
    if took_part(event, pupil) {
      scores.get(pupil) is some(score)
        and score.low == confirmed_points(event, pupil)
        and score.high == possible_points(event, pupil)
    }
  }
}

proof fn exact_when_settled(event: [Round], pupil: PupilId) {
  claim 0 <= confirmed_points(event, pupil) <= possible_points(event, pupil)
  claim (confirmed_points(event, pupil) == possible_points(event, pupil))
    == is_settled(event, pupil)
}

proof fn performance_is_right(
  event: [Round],
  pupil: PupilId,
  outcomes: [Outcome],
  scores: Map<PupilId, Score>,
) {
  require took_part(event, pupil), are_scores_of(scores, event)
  require outcomes == event.map(round => round.outcome(pupil))

  claim if performance_of(pupil, outcomes, scores) returns performance {
    performance.is_of(event, pupil)
  }

  prove every other: PupilId {
    if took_part(event, other) { scores[other].is_exact() == is_settled(event, other) }
  } by {
    exact_when_settled(event, other)
  }

  prove every round in event {
    if counted_opponent(pupil, round.outcome(pupil)) is some(counted) { round.has_player(counted) }
  }

  prove every round in event {
    looked_up(counted_opponent(pupil, round.outcome(pupil)), scores)
      == tiebreak_from(round.outcome(pupil), event, pupil)
  }
}

pub proof fn performance_is_valid(performance: Performance, event: [Round], pupil: PupilId) {
  require performance.is_of(event, pupil)

  claim performance.is_valid()

  prove every other: PupilId { confirmed_points(event, other) >= 0 }
}

// However the unresolved games are decided, an event's score stays within its range, and a resolved
// tiebreak keeps its value.
pub proof fn a_performance_only_narrows(
  now: [Round],
  later: [Round],
  pupil: PupilId,
  before: Performance,
  after: Performance,
) {
  require rounds.could_become(now, later), before.is_of(now, pupil), after.is_of(later, pupil)

  claim before.could_become(after)

  prove every other: PupilId {
    if is_settled(now, other) {
      is_settled(later, other) and confirmed_points(later, other) == confirmed_points(now, other)
    }
  }

  points_only_narrow(now, later, pupil)
  if is_tiebreak_known(now, pupil) {
    prove every at, round in now { later[at].outcome(pupil) == round.outcome(pupil) }
  }
}

proof fn points_only_narrow(now: [Round], later: [Round], pupil: PupilId) {
  require rounds.could_become(now, later)

  claim confirmed_points(now, pupil)
    <= confirmed_points(later, pupil)
    <= possible_points(later, pupil)
    <= possible_points(now, pupil)
}

// Nobody joins an event, and one who turns out to have missed it had nothing confirmed in it.
pub proof fn only_the_unresolved_drop_out(now: [Round], later: [Round], pupil: PupilId) {
  require rounds.could_become(now, later)

  claim if took_part(later, pupil) { took_part(now, pupil) }
  claim if took_part(now, pupil) and not took_part(later, pupil) {
    every before: Performance {
      if before.is_of(now, pupil) {
        before.score.low == 0 and before.score.high > 0 and before.opponents is none
      }
    }
  }

  points_only_narrow(now, later, pupil)
}
