part of meetings

spec fn is_taken(
  taken: Map<Pair, Points>,
  pupil: PupilId,
  rival: PupilId,
  season: [Round],
) -> Bool {
  taken.has((pupil, rival)) == have_met(pupil, rival, season)
    and (taken.get((pupil, rival)) else 0) == season_against(pupil, rival, season)
}

spec fn OpenRounds.is_of(self, season: [Round]) -> Bool {
  (every at in @positions { 0 <= at < season.size })
    and every at, round in season { @positions.has(at) == (round.outcome(@pupil) is :unresolved) }
}

proof fn open_rounds_overlap(one: OpenRounds, other: OpenRounds, season: [Round]) {
  require one.is_of(season), other.is_of(season)

  claim one.allows_meeting(other) == may_have_met(one.pupil, other.pupil, season)
}

spec fn one_more_round(pupil: PupilId, rival: PupilId, season: [Round], at: Size) -> Bool {
  at < season.size
    and have_met(pupil, rival, season[..at + 1])
      == (have_met(pupil, rival, season[..at]) or season[at].outcome(pupil).opponent_met() == rival)
    and season_against(pupil, rival, season[..at + 1])
      == season_against(pupil, rival, season[..at]) + points_against(pupil, rival, season[at])
}

proof fn add_a_round(pupil: PupilId, rival: PupilId, season: [Round], at: Size) {
  require at < season.size

  claim one_more_round(pupil, rival, season, at)
}

proof fn meetings_stand(now: [Round], later: [Round], pupil: PupilId, rival: PupilId) {
  require rounds.could_become(now, later), pupil != rival, not may_have_met(pupil, rival, now)

  claim is_same_match(now, later, pupil, rival)

  prove every at, round in now {
    (round.outcome(pupil).opponent_met() == rival)
        == (later[at].outcome(pupil).opponent_met() == rival)
      and points_against(pupil, rival, round) == points_against(pupil, rival, later[at])
  }
}

spec fn is_same_match(now: [Round], later: [Round], pupil: PupilId, rival: PupilId) -> Bool {
  not may_have_met(pupil, rival, later)
    and have_met(pupil, rival, later) == have_met(pupil, rival, now)
    and season_against(pupil, rival, later) == season_against(pupil, rival, now)
}

// However the unresolved games are decided, a direct tiebreak that isn't unresolved stays as it is.
// `grown` is the tie afterward, which has no new pupils unless it `could_grow`.
pub proof fn a_resolved_tiebreak_stands(
  now: [Round],
  later: [Round],
  pupil: PupilId,
  tied: [PupilId],
  grown: [PupilId],
  could_grow: Bool,
  could_still_grow: Bool,
  before: Tiebreak,
  after: Tiebreak,
) {
  require rounds.could_become(now, later), before is not :unresolved, tied.has(pupil)
  require before.is_of(pupil, tied, could_grow, now),
    after.is_of(pupil, grown, could_still_grow, later)
  require tied.all_distinct(id => id),
    grown.all_distinct(id => id),
    every id in tied { grown.has(id) }
  require could_grow or (not could_still_grow and every id in grown { tied.has(id) })

  claim after == before

  prove every one in tied {
    every other in tied {
      if one != other and not may_have_met(one, other, now) {
        is_same_match(now, later, one, other)
      }
    }
  } by {
    meetings_stand(now, later, one, other)
  }

  if could_apply(tied, now) {
    // The tie has the same pupils as before, so it has the same size.
    pigeonhole(grown, id => id, tied)
    prove every rival in tied {
      match_result(pupil, rival, now) == match_result(pupil, rival, later)
    }

    sums.sum_by_key(
      tied,
      grown,
      id => id,
      rival => match_result(pupil, rival, now).units,
      rival => match_result(pupil, rival, later).units,
    )
    sums.sum_by_key(
      grown,
      tied,
      id => id,
      rival => match_result(pupil, rival, later).units,
      rival => match_result(pupil, rival, now).units,
    )
  }
}
