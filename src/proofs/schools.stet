part of schools

// ## Adding up

spec fn held(by_school: Earnings, school: Text, measure: Measure) -> Points {
  if by_school.get(school) is some(earned) { earned.sum(score => measure.of(score)) } else { 0 }
}

spec fn are_in_use(by_school: Earnings) -> Bool {
  every _, earned in by_school { earned.size > 0 }
}

spec fn are_from(by_school: Earnings, played: [ScheduledRound], pupils: [Pupil]) -> Bool {
  are_in_use(by_school) and every school: Text {
    every measure: Measure {
      held(by_school, school, measure) == earned_by(school, played, pupils, measure)
    }
  }
}

spec fn credit_by_id(
  round: ScheduledRound,
  pupils: Map<PupilId, Pupil>,
  id: PupilId,
  school: Text,
  measure: Measure,
) -> Points {
  if pupils.get(id) is some(pupil) { credit(round, pupil, school, measure) } else { 0 }
}

// Going through the round's players comes to the same as going through the roster.
proof fn each_pupil_counts_once(
  round: ScheduledRound,
  players: [PupilId],
  pupils: Map<PupilId, Pupil>,
  school: Text,
  measure: Measure,
) {
  require every id, pupil in pupils { pupil.id == id }
  require players.all_distinct(id => id),
    every id: PupilId { players.has(id) == round.games.has_player(id) }

  claim players.sum(id => credit_by_id(round, pupils, id, school, measure))
    == earned_in(round, pupils.values(), school, measure)

  spec ids = pupils.keys()
  sums.sum_by_key(
    players,
    ids,
    id => id,
    id => credit_by_id(round, pupils, id, school, measure).units,
    id => credit_by_id(round, pupils, id, school, measure).units,
  )
  sums.sum_by_key(
    ids,
    players,
    id => id,
    id => credit_by_id(round, pupils, id, school, measure).units,
    id => credit_by_id(round, pupils, id, school, measure).units,
  )
}

spec fn is_total_of(merit: Merit, earned: [Score]) -> Bool {
  merit.score.low == earned.sum(score => Measure.confirmed.of(score))
    and merit.score.high == earned.sum(score => Measure.possible.of(score))
    and merit.has_result == (earned.sum(score => Measure.results.of(score)) > 0)
    and merit.meetings == 0
    and merit.opponents == 0
}

spec fn is_merit_of(merit: Merit, school: Text, played: [ScheduledRound], pupils: [Pupil]) -> Bool {
  merit.score.low == earned_by(school, played, pupils, :confirmed)
    and merit.score.high == earned_by(school, played, pupils, :possible)
    and merit.has_result == (earned_by(school, played, pupils, :results) > 0)
    and merit.meetings == 0
    and merit.opponents == 0
}

spec fn are_merits_of(merits: [(Text, Merit)], played: [ScheduledRound], pupils: [Pupil]) -> Bool {
  merits.all_distinct(pair => pair.0)
    and (every (name, merit) in merits { is_merit_of(merit, name, played, pupils) })
    and every school: Text {
      merits.any(pair => pair.0 == school) == (earned_by(school, played, pupils, :rounds) > 0)
    }
}

// ## No point is lost or repeated

spec fn points_in(round: ScheduledRound, pupils: [Pupil]) -> Points {
  pupils.sum(pupil => round.games.outcome(pupil.id).score().low)
}

// Whatever the transfers, the schools' confirmed points add up to those of the roster's pupils.
pub proof fn every_point_reaches_one_school(season: Season, roster: Roster) {
  spec played = schedule(season.events)
  claim if rank(season, roster) returns rows {
    rows.sum(row => row.score.low) == played.sum(round => points_in(round, roster.pupils))
  }

  if rank(season, roster) returns rows {
    prove every round in played {
      every pupil in roster.pupils {
        if round.games.has_player(pupil.id) {
          rows.any(row => row.name == pupil.school_on(round.date))
        }
      }
    } by {
      a_player_puts_their_school_in(played, roster.pupils, round, pupil)
    }

    prove every round in played {
      rows.sum(row => earned_in(round, roster.pupils, row.name, :confirmed))
        == points_in(round, roster.pupils)
    } by {
      round_is_shared_out(rows, round, roster.pupils)
    }

    sum_by_rows_or_columns(
      rows,
      played,
      (row, round) => earned_in(round, roster.pupils, row.name, :confirmed).units,
      row => row.score.low.units,
      round => points_in(round, roster.pupils).units,
    )
  }
}

proof fn a_player_puts_their_school_in(
  played: [ScheduledRound],
  pupils: [Pupil],
  round: ScheduledRound,
  pupil: Pupil,
) {
  require any other in played { identical(other, round) }
  require pupils.has(pupil), round.games.has_player(pupil.id)

  spec school = pupil.school_on(round.date)
  claim earned_by(school, played, pupils, :rounds) > 0

  prove every other in played { earned_in(other, pupils, school, :rounds) >= 0 }
}

proof fn round_is_shared_out(rows: [SchoolRow], round: ScheduledRound, pupils: [Pupil]) {
  require rows.all_distinct(row => row.name)
  require every pupil in pupils {
    if round.games.has_player(pupil.id) { rows.any(row => row.name == pupil.school_on(round.date)) }
  }

  claim rows.sum(row => earned_in(round, pupils, row.name, :confirmed)) == points_in(round, pupils)

  sum_by_rows_or_columns(
    rows,
    pupils,
    (row, pupil) => credit(round, pupil, row.name, :confirmed).units,
    row => earned_in(round, pupils, row.name, :confirmed).units,
    pupil => round.games.outcome(pupil.id).score().low.units,
  )
}

// ## A final place stands

spec fn standing_of(row: SchoolRow, season: Season, roster: Roster) -> Standing {
  has_result = earned_by(row.name, schedule(season.events), roster.pupils, :results) > 0
  merit = Merit { score: row.score, meetings: 0, opponents: 0, has_result }
  Standing { id: row.name, merit, place: row.place }
}

spec fn standings_of(rows: [SchoolRow], season: Season, roster: Roster) -> [Standing] {
  rows.map(row => standing_of(row, season, roster))
}

spec fn is_ranking(rows: [SchoolRow], season: Season, roster: Roster) -> Bool {
  places.are_ranked(standings_of(rows, season, roster), season.has_all_sheets())
}

// Each unresolved round widens the range by a point, and only results give confirmed points.
spec fn are_consistent(amount: fn(Measure) -> Points) -> Bool {
  0 <= amount(:confirmed) <= amount(:results) <= amount(:rounds)
    and amount(:possible) - amount(:confirmed) == amount(:rounds) - amount(:results)
}

proof fn measures_agree_in(round: ScheduledRound, pupils: [Pupil], school: Text) {
  claim are_consistent(measure => earned_in(round, pupils, school, measure))

  if pupils.size > 0 { measures_agree_in(round, pupils[..pupils.size - 1], school) }
}

proof fn measures_agree(school: Text, played: [ScheduledRound], pupils: [Pupil]) {
  claim are_consistent(measure => earned_by(school, played, pupils, measure))

  if played.last() is some(round) {
    measures_agree(school, played[..played.size - 1], pupils)
    measures_agree_in(round, pupils, school)
  }
}

spec fn Measure.could_go(self, from: Points, to: Points) -> Bool {
  match self {
    :confirmed | :results => from <= to
    :possible | :rounds => from >= to
  }
}

proof fn round_narrows(
  now: ScheduledRound,
  later: ScheduledRound,
  pupils: [Pupil],
  school: Text,
  measure: Measure,
) {
  require later.date == now.date, now.games.could_become(later.games)

  claim measure.could_go(
    earned_in(now, pupils, school, measure),
    earned_in(later, pupils, school, measure),
  )
}

proof fn earnings_narrow(
  now: [ScheduledRound],
  later: [ScheduledRound],
  pupils: [Pupil],
  school: Text,
  measure: Measure,
) {
  require seasons.schedule_could_become(now, later)

  claim measure.could_go(
    earned_by(school, now, pupils, measure),
    earned_by(school, later, pupils, measure),
  )

  prove every at, round in now {
    measure.could_go(
      earned_in(round, pupils, school, measure),
      earned_in(later[at], pupils, school, measure),
    )
  } by {
    round_narrows(round, later[at], pupils, school, measure)
  }
}

// What `rank` claims of the schools that have rows, and of their scores.
spec fn are_rows_of(rows: [SchoolRow], played: [ScheduledRound], pupils: [Pupil]) -> Bool {
  (every school: Text {
    rows.any(row => row.name == school) == (earned_by(school, played, pupils, :rounds) > 0)
  })
    and every row in rows {
      row.score.low == earned_by(row.name, played, pupils, :confirmed)
        and row.score.high == earned_by(row.name, played, pupils, :possible)
    }
}

spec fn keeps_promises(before: [SchoolRow], after: [SchoolRow]) -> Bool {
  (every row in after {
    any was in before { was.name == row.name and was.score.could_become(row.score) }
  })
    and every was in before {
      was.place.is_provisional
        or any row in after { row.name == was.name and row.place == was.place }
    }
}

spec fn school_could_become(
  school: Text,
  now: [ScheduledRound],
  later: [ScheduledRound],
  pupils: [Pupil],
) -> Bool {
  are_consistent(measure => earned_by(school, now, pupils, measure))
    and are_consistent(measure => earned_by(school, later, pupils, measure))
    and every measure: Measure {
      measure.could_go(
        earned_by(school, now, pupils, measure),
        earned_by(school, later, pupils, measure),
      )
    }
}

proof fn school_narrows(
  school: Text,
  now: [ScheduledRound],
  later: [ScheduledRound],
  pupils: [Pupil],
) {
  require seasons.schedule_could_become(now, later)

  claim school_could_become(school, now, later, pupils)

  measures_agree(school, now, pupils)
  prove every measure: Measure {
    measure.could_go(
      earned_by(school, now, pupils, measure),
      earned_by(school, later, pupils, measure),
    )
  } by {
    earnings_narrow(now, later, pupils, school, measure)
  }
}

proof fn rows_narrow(
  now: Season,
  later: Season,
  roster: Roster,
  before: [SchoolRow],
  after: [SchoolRow],
) {
  require now.could_become(later), is_ranking(before, now, roster), is_ranking(after, later, roster)
  require are_rows_of(before, schedule(now.events), roster.pupils)
  require are_rows_of(after, schedule(later.events), roster.pupils)

  claim keeps_promises(before, after)

  spec first = standings_of(before, now, roster)
  spec second = standings_of(after, later, roster)
  seasons.schedules_line_up(now.events, later.events)
  prove every school: Text {
    school_could_become(school, schedule(now.events), schedule(later.events), roster.pupils)
  } by {
    school_narrows(school, schedule(now.events), schedule(later.events), roster.pupils)
  }

  prove every i, was in before {
    every j, row in after {
      if was.name == row.name { places.could_become(first[i].merit, second[j].merit) }
    }
  }

  prove every row in after {
    any was in before { was.name == row.name }
  }

  prove every i, was in before {
    places.could_drop_out(first[i].merit) or any row in after { was.name == row.name }
  }

  prove places.table_could_become(first, second)
  seasons.sheets_stay(now, later)
  prove every was in first {
    if not was.place.is_provisional {
      any row in second { row.id == was.id and row.place == was.place }
    }
  } by {
    places.a_final_row_stays(first, second, now.has_all_sheets(), was)
  }
}

// However the unresolved games are decided, a school's final place stays as it is, and every
// school's score stays within its range.
pub proof fn final_places_stand(now: Season, later: Season, roster: Roster) {
  require now.could_become(later)

  claim if rank(now, roster) returns before and rank(later, roster) returns after {
    keeps_promises(before, after)
  }

  if rank(now, roster) returns before and rank(later, roster) returns after {
    prove every first: List<SchoolRow> {
      every second: List<SchoolRow> {
        if is_permutation(before, first)
            and is_ranking(first, now, roster)
            and is_permutation(after, second)
            and is_ranking(second, later, roster) {
          keeps_promises(before, after)
        }
      }
    } by {
      rows_narrow(now, later, roster, first, second)
    }
  }
}
