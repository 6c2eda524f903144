// The first tiebreak: how pupils who are level on points did against each other over the season.
part proofs/meetings

import ./points { Points }
import ./rounds { Round }
import ./sheets { PupilId }
import ./sums

// It's `unused` if there's no tie, or if some of those who are tied never met.
pub type Tiebreak = scored(Points) | unused | unresolved

// Returns what it's worth in a comparison, or none while it's unresolved.
pub fn Tiebreak.value(self) -> Points? {
  match self {
    :scored(earned) => earned
    :unused => 0
    :unresolved => none
  }
}

spec fn have_met(pupil: PupilId, rival: PupilId, season: [Round]) -> Bool {
  any round in season {
    round.outcome(pupil) is :settled(:win | :draw | :loss, some(met)) and met == rival
  }
}

spec fn may_have_met(pupil: PupilId, rival: PupilId, season: [Round]) -> Bool {
  pupil != rival and any round in season {
    round.outcome(pupil) is :unresolved and round.outcome(rival) is :unresolved
  }
}

spec fn points_against(pupil: PupilId, rival: PupilId, round: Round) -> Points {
  match round.outcome(pupil) {
    :settled(:win, some(met)) if met == rival => 1
    :settled(:draw, some(met)) if met == rival => 0.5
    else => 0
  }
}

spec fn season_against(pupil: PupilId, rival: PupilId, season: [Round]) -> Points {
  season.sum(round => points_against(pupil, rival, round))
}

spec fn match_result(pupil: PupilId, rival: PupilId, season: [Round]) -> Points {
  lead = season_against(pupil, rival, season) - season_against(rival, pupil, season)
  if rival == pupil or lead < 0 { 0 } else if lead == 0 { 0.5 } else { 1 }
}

spec fn could_apply(pupils: [PupilId], season: [Round]) -> Bool {
  every pupil in pupils {
    every rival in pupils {
      rival == pupil or have_met(pupil, rival, season) or may_have_met(pupil, rival, season)
    }
  }
}

spec fn has_open_meeting(pupils: [PupilId], season: [Round]) -> Bool {
  any pupil in pupils {
    any rival in pupils { may_have_met(pupil, rival, season) }
  }
}

// Whether this is the tiebreak of one of these tied pupils. Unless two of them can't have met, it's
// unresolved while a game between any two may be, or while the tie could grow.
pub spec fn Tiebreak.is_of(
  self,
  pupil: PupilId,
  pupils: [PupilId],
  could_grow: Bool,
  season: [Round],
) -> Bool {
  if not could_apply(pupils, season) { return self is :unused }
  if could_grow or has_open_meeting(pupils, season) { return self is :unresolved }
  if pupils.size == 1 { return self is :unused }
  self is :scored(earned) and earned == pupils.sum(rival => match_result(pupil, rival, season))
}

type Pair = (PupilId, PupilId)

// Returns the points that each tied pupil took from each other one whom they met.
fn points_taken(tied: Set<PupilId>, season: [Round]) -> Map<Pair, Points> {
  claim every pupil in tied {
    every rival in tied { is_taken(result, pupil, rival, season) }
  }

  var taken = Map<Pair, Points>()
  for at, round in season {
    invariant every pupil in tied {
      every rival in tied { is_taken(taken, pupil, rival, season[..at]) }
    }

    for pupil in tied {
      invariant every one in tied {
        every other in tied {
          if _rest.has(one) {
            is_taken(taken, one, other, season[..at])
          } else {
            is_taken(taken, one, other, season[..at + 1])
          }
        }
      }

      prove every other in tied { one_more_round(pupil, other, season, at) } by {
        add_a_round(pupil, other, season, at)
      }

      outcome = round.outcome(pupil)
      rival = outcome.opponent_met() else continue
      if tied.has(rival) {
        taken.get_or_insert((pupil, rival), 0) += outcome.score().low
      }
    }
  }

  taken
}

// A tied pupil, and the positions of the rounds in which they're unresolved.
data OpenRounds { pupil: PupilId, positions: List<Int> }

fn open_rounds(pupil: PupilId, season: [Round]) -> OpenRounds {
  claim result.pupil == pupil and result.is_of(season)

  positions = List.filled_by(season.size, at => at)
  OpenRounds { pupil, positions: positions.filter(at => season[at].outcome(pupil) is :unresolved) }
}

// An unresolved line may have the wrong opponent as well as the wrong result, so any two pupils who
// are unresolved in the same round may have met in it.
fn OpenRounds.allows_meeting(self, rival: OpenRounds) -> Bool {
  @pupil != rival.pupil and @positions.any(at => rival.positions.has(at))
}

// All the games between two pupils are one match, so that meeting more often is no advantage.
fn match_points(mine: Points, theirs: Points) -> Points {
  if mine > theirs { 1 } else if mine == theirs { 0.5 } else { 0 }
}

// Returns the tiebreak of each tied pupil. `could_grow` says whether an unresolved game could bring
// another pupil into the tie, whose games would then count too.
pub fn among(pupils: [PupilId], could_grow: Bool, season: [Round]) -> Map<PupilId, Tiebreak> {
  claim every pupil: PupilId { result.has(pupil) == pupils.has(pupil) }
  claim every pupil, tiebreak in result { tiebreak.is_of(pupil, pupils, could_grow, season) }

  taken = points_taken(Set.of(pupils), season)
  open = pupils.map(pupil => open_rounds(pupil, season))
  is_any_open = open.any(one => open.any(other => one.allows_meeting(other)))
  may_all_have_met = open.all(one => open.all(other => {
    one.pupil == other.pupil or one.allows_meeting(other) or taken.has((one.pupil, other.pupil))
  }))

  prove every pupil in pupils {
    every rival in pupils { is_taken(taken, pupil, rival, season) }
  }

  prove every one in open {
    every other in open {
      one.allows_meeting(other) == may_have_met(one.pupil, other.pupil, season)
    }
  } by {
    open_rounds_overlap(one, other, season)
  }

  prove every pupil in pupils { open.any(one => one.pupil == pupil) }
  prove may_all_have_met == could_apply(pupils, season)
  prove is_any_open == has_open_meeting(pupils, season)
  if not may_all_have_met { return same_for(pupils, :unused) }
  if could_grow or is_any_open { return same_for(pupils, :unresolved) }
  if pupils.size == 1 { return same_for(pupils, :unused) }

  var tiebreaks = Map<PupilId, Tiebreak>()
  for pupil in pupils {
    tiebreaks[pupil] = :scored(matches_won(pupil, pupils, taken))
  }

  tiebreaks
}

fn matches_won(pupil: PupilId, pupils: [PupilId], taken: Map<Pair, Points>) -> Points {
  claim every season: List<Round> {
    if every rival in pupils {
      is_taken(taken, pupil, rival, season) and is_taken(taken, rival, pupil, season)
    } {
      result == pupils.sum(rival => match_result(pupil, rival, season))
    }
  }

  pupils.sum(rival => if rival == pupil {
    0
  } else {
    match_points(taken[(pupil, rival)], taken[(rival, pupil)])
  })
}

fn same_for(pupils: [PupilId], tiebreak: Tiebreak) -> Map<PupilId, Tiebreak> {
  claim every pupil: PupilId { result.has(pupil) == pupils.has(pupil) }
  claim every _, given in result { given == tiebreak }

  Map.of(pupils, pupil => (pupil, tiebreak))
}
