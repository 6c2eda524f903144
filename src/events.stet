// Adds up one tournament: each pupil's points, and their opponents' scores.
import ./points { Points, Score }
import ./rounds { Outcome, Round }
import ./sheets { PupilId }

// How a pupil did in one event.
pub data Performance {
  score: Score,
  // The total of their opponents' scores (Buchholz), or none while that's unresolved.
  opponents: Points?,
}

// Returns the pupil whose event score this round adds to `pupil`'s tiebreak, if there is one. A bye
// or a forfeit win adds their own, so that they aren't punished for having had nobody to play.
fn counted_opponent(pupil: PupilId, outcome: Outcome) -> PupilId? {
  if outcome is :settled(:bye | :half_bye | :forfeit_win, _) {
    pupil
  } else {
    outcome.opponent_met()
  }
}

fn opponents_total(pupil: PupilId, outcomes: [Outcome], scores: Map<PupilId, Score>) -> Points? {
  // One unresolved game of the pupil's, or of anyone whom they met, leaves the tiebreak unresolved.
  claim if result is not none {
    every outcome in outcomes {
      outcome is not :unresolved
        and if outcome.opponent_met() is some(met) { scores[met].is_exact() }
    }
  }

  if outcomes.has(:unresolved) { return none }
  counted = outcomes.filter_map(outcome => counted_opponent(pupil, outcome))
  if not counted.all(opponent => scores[opponent].is_exact()) { return none }
  counted.sum(opponent => scores[opponent].low)
}

// Returns how each pupil who took part did. Nothing is carried over from an earlier run, so a
// correction always reaches the opponents' tiebreaks.
pub fn performances(event: [Round]) -> Map<PupilId, Performance> {
  players = Set.of(event.flat_map(round => round.players())).keys()
  outcomes = Map.of(players, pupil => (pupil, event.map(round => round.outcome(pupil))))
  scores =
    Map.of(players, pupil => (pupil, points.total(outcomes[pupil].map(outcome => outcome.score()))))
  Map.of(players, pupil => {
    opponents = opponents_total(pupil, outcomes[pupil], scores)
    (pupil, Performance { score: scores[pupil], opponents })
  })
}
