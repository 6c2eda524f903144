// The first tiebreak: how pupils who are level on points did against each other over the season.
import ./points { Points }
import ./rounds { Round }
import ./sheets { PupilId }

// It's `unused` if there's no tie, or if some of those who are tied never met.
pub type Tiebreak = scored(Points) | unused | unresolved

// Returns what it's worth in a comparison, or none while it's unresolved.
pub fn Tiebreak.value(self) -> Points? {
  match self {
    :scored(earned) => earned
    :unused => 0
    :unresolved => none
  }
}

type Pair = (PupilId, PupilId)

// Returns the points that each tied pupil took from each other one whom they met.
fn points_taken(tied: Set<PupilId>, season: [Round]) -> Map<Pair, Points> {
  var taken = Map<Pair, Points>()
  for round in season {
    for pupil in tied {
      outcome = round.outcome(pupil)
      rival = outcome.opponent_met() else continue
      if tied.has(rival) {
        taken.get_or_insert((pupil, rival), 0) += outcome.score().low
      }
    }
  }

  taken
}

// An unresolved line may have the wrong opponent as well as the wrong result, so any two pupils who
// are unresolved in the same round may have met in it.
fn possible_meetings(tied: Set<PupilId>, season: [Round]) -> Set<Pair> {
  var pairs = Set<Pair>()
  for round in season {
    open = tied.keys().filter(pupil => round.outcome(pupil) is :unresolved)
    for pupil in open {
      for rival in open {
        if rival != pupil { pairs.add((pupil, rival)) }
      }
    }
  }

  pairs
}

// All the games between two pupils are one match, so that meeting more often is no advantage.
fn match_points(mine: Points, theirs: Points) -> Points {
  if mine > theirs { 1 } else if mine == theirs { 0.5 } else { 0 }
}

// Returns the tiebreak of each tied pupil. `could_grow` says whether an unresolved game could bring
// another pupil into the tie, whose games would then count too.
pub fn among(tied: Set<PupilId>, could_grow: Bool, season: [Round]) -> Map<PupilId, Tiebreak> {
  pupils = tied.keys()
  taken = points_taken(tied, season)
  possible = possible_meetings(tied, season)
  may_all_have_met = possible.union(Set.of(taken.keys())).size == pupils.size * (pupils.size - 1)

  if not may_all_have_met { return same_for(pupils, :unused) }
  if could_grow or not possible.is_empty() { return same_for(pupils, :unresolved) }
  if pupils.size == 1 { return same_for(pupils, :unused) }

  Map.of(pupils, pupil => {
    rivals = pupils.filter(rival => rival != pupil)
    earned = rivals.sum(rival => match_points(taken[(pupil, rival)], taken[(rival, pupil)]))
    (pupil, Tiebreak.scored(earned))
  })
}

fn same_for(pupils: [PupilId], tiebreak: Tiebreak) -> Map<PupilId, Tiebreak> {
  Map.of(pupils, pupil => (pupil, tiebreak))
}
