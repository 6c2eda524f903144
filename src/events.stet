// Adds up one tournament: each pupil's points, and their opponents' scores.
part proofs/events

import ./points { Points, Score }
import ./rounds { Outcome, Round }
import ./sheets { PupilId }
import ./sums

// How a pupil did in one event.
pub data Performance {
  score: Score,
  // The total of their opponents' scores (Buchholz), or none while that's unresolved.
  opponents: Points?,
}

// Returns the pupil whose event score this round adds to `pupil`'s tiebreak, if there is one. A bye
// or a forfeit win adds their own, so that they aren't punished for having had nobody to play.
fn counted_opponent(pupil: PupilId, outcome: Outcome) -> PupilId? {
  if outcome is :settled(:bye | :half_bye | :forfeit_win, _) {
    pupil
  } else {
    outcome.opponent_met()
  }
}

spec fn looked_up(opponent: PupilId?, scores: Map<PupilId, Score>) -> Points {
  if opponent is some(id) and scores.get(id) is some(score) { score.low } else { 0 }
}

fn opponents_total(pupil: PupilId, outcomes: [Outcome], scores: Map<PupilId, Score>) -> Points? {
  // One unresolved game of the pupil's, or of anyone whom they met, leaves the tiebreak unresolved.
  claim if result is not none {
    every outcome in outcomes {
      outcome is not :unresolved
        and if outcome.opponent_met() is some(met) { scores[met].is_exact() }
    }
  }

  claim (result is not none) == every outcome in outcomes {
    outcome is not :unresolved
      and if counted_opponent(pupil, outcome) is some(counted) {
        scores.get(counted) is some(score) and score.is_exact()
      }
  }

  claim if result is some(total) {
    total == outcomes.sum(outcome => looked_up(counted_opponent(pupil, outcome), scores))
  }

  if outcomes.has(:unresolved) { return none }
  counted = outcomes.filter_map(outcome => counted_opponent(pupil, outcome))
  if not counted.all(opponent => scores[opponent].is_exact()) { return none }
  proof sums.sum_of_found(
    outcomes,
    outcome => counted_opponent(pupil, outcome),
    opponent => looked_up(opponent, scores),
  )
  counted.sum(opponent => scores[opponent].low)
}

fn performance_of(pupil: PupilId, outcomes: [Outcome], scores: Map<PupilId, Score>) -> Performance {
  Performance { score: scores[pupil], opponents: opponents_total(pupil, outcomes, scores) }
}

pub spec fn took_part(event: [Round], pupil: PupilId) -> Bool {
  any round in event { round.has_player(pupil) }
}

spec fn is_settled(event: [Round], pupil: PupilId) -> Bool {
  every round in event { round.outcome(pupil) is not :unresolved }
}

spec fn confirmed_points(event: [Round], pupil: PupilId) -> Points {
  event.sum(round => round.outcome(pupil).score().low)
}

spec fn possible_points(event: [Round], pupil: PupilId) -> Points {
  event.sum(round => round.outcome(pupil).score().high)
}

// The tiebreak waits for the pupil's own games, and for those of everyone whom they met.
spec fn is_tiebreak_known(event: [Round], pupil: PupilId) -> Bool {
  is_settled(event, pupil) and every round in event {
    if round.outcome(pupil) is :settled(:win | :draw | :loss, some(met)) { is_settled(event, met) }
  }
}

spec fn tiebreak_from(outcome: Outcome, event: [Round], pupil: PupilId) -> Points {
  match outcome {
    :settled(:win | :draw | :loss, some(met)) => confirmed_points(event, met)
    :settled(:bye | :half_bye | :forfeit_win, _) => confirmed_points(event, pupil)
    else => 0
  }
}

// Whether this is how the pupil did in these rounds.
pub spec fn Performance.is_of(self, event: [Round], pupil: PupilId) -> Bool {
  @score.low == confirmed_points(event, pupil)
    and @score.high == possible_points(event, pupil)
    and (@opponents is not none) == is_tiebreak_known(event, pupil)
    and if @opponents is some(total) {
      total == event.sum(round => tiebreak_from(round.outcome(pupil), event, pupil))
    }
}

// Returns how each pupil who took part did. Nothing is carried over from an earlier run, so a
// correction always reaches the opponents' tiebreaks.
pub fn performances(event: [Round]) -> Map<PupilId, Performance> {
  claim every pupil: PupilId { result.has(pupil) == took_part(event, pupil) }
  claim every pupil, performance in result { performance.is_of(event, pupil) }

  players = Set.of(event.flat_map(round => round.players())).keys()
  var outcomes = Map<PupilId, List<Outcome>>(), scores = Map<PupilId, Score>()
  for at, pupil in players {
    invariant every done in players[..at] { outcomes.has(done) and scores.has(done) }
    invariant every done, list in outcomes { list == event.map(round => round.outcome(done)) }
    invariant every done, score in scores {
      score.low == confirmed_points(event, done) and score.high == possible_points(event, done)
    }

    own = event.map(round => round.outcome(pupil))
    scores[pupil] = points.total(own.map(outcome => outcome.score()))
    outcomes[pupil] = own
  }

  prove every pupil: PupilId { players.has(pupil) == took_part(event, pupil) }
  prove are_scores_of(scores, event)
  Map.of(players, pupil => {
    proof performance_is_right(event, pupil, outcomes[pupil], scores)
    (pupil, performance_of(pupil, outcomes[pupil], scores))
  })
}

// What the season's total relies on.
pub spec fn Performance.is_valid(self) -> Bool {
  0 <= @score.low <= @score.high
    and if @opponents is some(total) { total >= 0 and @score.is_exact() }
}

pub spec fn Performance.could_become(self, later: Performance) -> Bool {
  @score.could_become(later.score) and (@opponents is none or later.opponents == @opponents)
}
