part of schools

// ## Adding up

spec fn held(by_school: Earnings, school: Text, measure: Measure) -> Points {
  if by_school.get(school) is some(earned) { earned.sum(score => measure.of(score)) } else { 0 }
}

spec fn are_in_use(by_school: Earnings) -> Bool {
  every _, earned in by_school { earned.size > 0 }
}

spec fn are_from(by_school: Earnings, played: [ScheduledRound], pupils: [Pupil]) -> Bool {
  are_in_use(by_school) and every school: Text {
    every measure: Measure {
      held(by_school, school, measure) == earned_by(school, played, pupils, measure)
    }
  }
}

spec fn credit_by_id(
  round: ScheduledRound,
  pupils: Map<PupilId, Pupil>,
  id: PupilId,
  school: Text,
  measure: Measure,
) -> Points {
  if pupils.get(id) is some(pupil) { credit(round, pupil, school, measure) } else { 0 }
}

// Going through the round's players comes to the same as going through the roster.
proof fn each_pupil_counts_once(
  round: ScheduledRound,
  players: [PupilId],
  pupils: Map<PupilId, Pupil>,
  school: Text,
  measure: Measure,
) {
  require every id, pupil in pupils { pupil.id == id }
  require players.all_distinct(id => id),
    every id: PupilId { players.has(id) == round.games.has_player(id) }

  claim players.sum(id => credit_by_id(round, pupils, id, school, measure))
    == earned_in(round, pupils.values(), school, measure)

  spec ids = pupils.keys()
  prove every id: PupilId { credit_by_id(round, pupils, id, school, measure) >= 0 }
  sums.sum_by_key(
    players,
    ids,
    id => id,
    id => credit_by_id(round, pupils, id, school, measure).units,
    id => credit_by_id(round, pupils, id, school, measure).units,
  )
  sums.sum_by_key(
    ids,
    players,
    id => id,
    id => credit_by_id(round, pupils, id, school, measure).units,
    id => credit_by_id(round, pupils, id, school, measure).units,
  )
  prove every at, id in ids {
    credit_by_id(round, pupils, id, school, measure)
      == credit(round, pupils.values()[at], school, measure)
  }
}

spec fn is_total_of(merit: Merit, earned: [Score]) -> Bool {
  merit.score.low == earned.sum(score => Measure.confirmed.of(score))
    and merit.score.high == earned.sum(score => Measure.possible.of(score))
    and merit.has_result == (earned.sum(score => Measure.results.of(score)) > 0)
    and merit.meetings == 0
    and merit.opponents == 0
}

spec fn is_merit_of(merit: Merit, school: Text, played: [ScheduledRound], pupils: [Pupil]) -> Bool {
  merit.score.low == earned_by(school, played, pupils, :confirmed)
    and merit.score.high == earned_by(school, played, pupils, :possible)
    and merit.has_result == (earned_by(school, played, pupils, :results) > 0)
    and merit.meetings == 0
    and merit.opponents == 0
}

proof fn merit_is_right(
  merit: Merit,
  school: Text,
  by_school: Earnings,
  played: [ScheduledRound],
  pupils: [Pupil],
) {
  require are_from(by_school, played, pupils),
    by_school.has(school),
    is_total_of(merit, by_school[school])

  claim is_merit_of(merit, school, played, pupils)

  prove merit.score.low == held(by_school, school, :confirmed)
  prove merit.score.high == held(by_school, school, :possible)
  prove merit.has_result == (held(by_school, school, :results) > 0)
}

spec fn are_merits_of(merits: [(Text, Merit)], played: [ScheduledRound], pupils: [Pupil]) -> Bool {
  merits.all_distinct(pair => pair.0)
    and (every (name, merit) in merits { is_merit_of(merit, name, played, pupils) })
    and every school: Text {
      merits.any(pair => pair.0 == school) == (earned_by(school, played, pupils, :rounds) > 0)
    }
}

// ## No point is lost or repeated

spec fn points_in(round: ScheduledRound, pupils: [Pupil]) -> Points {
  pupils.sum(pupil => round.games.outcome(pupil.id).score().low)
}

// Whatever the transfers, the schools' confirmed points add up to those of the roster's pupils.
pub proof fn every_point_reaches_one_school(season: Season, roster: Roster) {
  spec played = schedule(season.events)
  claim if rank(season, roster) returns rows {
    rows.sum(row => row.score.low) == played.sum(round => points_in(round, roster.pupils))
  }

  if rank(season, roster) returns rows {
    prove every round in played {
      every pupil in roster.pupils {
        if round.games.has_player(pupil.id) {
          rows.any(row => row.name == pupil.school_on(round.date))
        }
      }
    } by {
      a_player_puts_their_school_in(played, roster.pupils, round, pupil)
    }

    prove every round in played {
      rows.sum(row => earned_in(round, roster.pupils, row.name, :confirmed))
        == points_in(round, roster.pupils)
    } by {
      round_is_shared_out(rows, round, roster.pupils)
    }

    sum_by_rows_or_columns(
      rows,
      played,
      (row, round) => earned_in(round, roster.pupils, row.name, :confirmed).units,
      row => row.score.low.units,
      round => points_in(round, roster.pupils).units,
    )
  }
}

proof fn a_player_puts_their_school_in(
  played: [ScheduledRound],
  pupils: [Pupil],
  round: ScheduledRound,
  pupil: Pupil,
) {
  require any other in played { identical(other, round) }
  require pupils.has(pupil), round.games.has_player(pupil.id)

  spec school = pupil.school_on(round.date)
  claim earned_by(school, played, pupils, :rounds) > 0

  prove every other in played { earned_in(other, pupils, school, :rounds) >= 0 }
  prove earned_in(round, pupils, school, :rounds) > 0
}

proof fn round_is_shared_out(rows: [SchoolRow], round: ScheduledRound, pupils: [Pupil]) {
  require rows.all_distinct(row => row.name)
  require every pupil in pupils {
    if round.games.has_player(pupil.id) { rows.any(row => row.name == pupil.school_on(round.date)) }
  }

  claim rows.sum(row => earned_in(round, pupils, row.name, :confirmed)) == points_in(round, pupils)

  prove every pupil in pupils {
    rows.sum(row => credit(round, pupil, row.name, :confirmed))
      == round.games.outcome(pupil.id).score().low
  } by {
    if rows.find_where(row => row.name == pupil.school_on(round.date)) is some(at) {
      only_key(rows, row => row.name, at)
      sum_differs_at(rows, at, row => credit(round, pupil, row.name, :confirmed).units, _ => 0)
    }
  }

  sum_by_rows_or_columns(
    rows,
    pupils,
    (row, pupil) => credit(round, pupil, row.name, :confirmed).units,
    row => earned_in(round, pupils, row.name, :confirmed).units,
    pupil => round.games.outcome(pupil.id).score().low.units,
  )
}
