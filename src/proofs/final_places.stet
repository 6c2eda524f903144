// Rule 5 for the pupils' tables, from the rounds' outcomes all the way to the places.
part of standings

// Whether the score is still within its range, and each resolved tiebreak has kept its value.
spec fn has_narrowed(was: PupilRow, row: PupilRow) -> Bool {
  was.contender.total.score.could_become(row.contender.total.score)
    and (was.meetings is :unresolved or row.meetings == was.meetings)
    and (was.contender.total.opponents is none
      or row.contender.total.opponents == was.contender.total.opponents)
}

// No row is new or goes back on what was certain, and each final place is still that pupil's.
spec fn keeps_promises(before: [PupilRow], after: [PupilRow]) -> Bool {
  (every row in after {
    any was in before {
      was.contender.pupil.id == row.contender.pupil.id and has_narrowed(was, row)
    }
  })
    and every was in before {
      was.place.is_provisional or any row in after {
        row.contender.pupil.id == was.contender.pupil.id and row.place == was.place
      }
    }
}

// However the unresolved games are decided, a final place stays as it is, every score stays within
// its range, and every resolved tiebreak keeps its value.
pub proof fn final_places_stand(now: Season, later: Season, roster: Roster) {
  require now.could_become(later)

  claim if rank(now, roster) returns before and rank(later, roster) returns after {
    every was in before {
      (was.rows.all(row => row.place.is_provisional)
          or after.any(ranked => ranked.age_group == was.age_group))
        and every ranked in after {
          if ranked.age_group == was.age_group { keeps_promises(was.rows, ranked.rows) }
        }
    }
  }

  if rank(now, roster) returns before and rank(later, roster) returns after {
    prove every was in before {
      every ranked in after {
        if ranked.age_group == was.age_group { keeps_promises(was.rows, ranked.rows) }
      }
    } by {
      table_narrows(now, later, roster, was, ranked)
    }

    prove every was in before {
      every row in was.rows {
        if not row.place.is_provisional {
          is_still_in(row.contender.pupil, was.age_group, later, roster)
        }
      }
    } by {
      final_pupil_stays(now, later, roster, was, row)
    }
  }
}

spec fn is_still_in(pupil: Pupil, age_group: Text, later: Season, roster: Roster) -> Bool {
  roster.pupils.has(pupil) and pupil.age_group == age_group and has_played(pupil.id, later)
}

proof fn final_pupil_stays(
  now: Season,
  later: Season,
  roster: Roster,
  ranked: GroupTable,
  row: PupilRow,
) {
  require now.could_become(later),
    ranked.is_of(now, roster),
    ranked.rows.has(row),
    not row.place.is_provisional

  claim is_still_in(row.contender.pupil, ranked.age_group, later, roster)

  results_stay(now, later, row.contender.pupil.id)
}

proof fn table_narrows(
  now: Season,
  later: Season,
  roster: Roster,
  was: GroupTable,
  ranked: GroupTable,
) {
  require now.could_become(later),
    was.is_of(now, roster),
    ranked.is_of(later, roster),
    was.age_group == ranked.age_group

  claim keeps_promises(was.rows, ranked.rows)

  prove every before: List<PupilRow> {
    every after: List<PupilRow> {
      if is_permutation(was.rows, before)
          and are_rows_of(before, was.age_group, now, roster)
          and is_permutation(ranked.rows, after)
          and are_rows_of(after, was.age_group, later, roster) {
        keeps_promises(was.rows, ranked.rows)
      }
    }
  } by {
    rows_narrow(now, later, roster, was.age_group, before, after)
  }
}

// ## One pupil

proof fn rounds_narrow(now: Season, later: Season) {
  require now.could_become(later)

  claim rounds.could_become(all_rounds_of(now), all_rounds_of(later))
  claim every at, event in now.events {
    rounds.could_become(games_of(event.rounds), games_of(later.events[at].rounds))
  }

  seasons.schedules_line_up(now.events, later.events)
}

proof fn results_stay(now: Season, later: Season, pupil: PupilId) {
  require now.could_become(later)

  claim if has_played(pupil, later) { has_played(pupil, now) }
  claim if has_result(pupil, all_rounds_of(now)) {
    has_result(pupil, all_rounds_of(later)) and has_played(pupil, later)
  }

  rounds_narrow(now, later)
  played_in_some_round(now, pupil)
  played_in_some_round(later, pupil)
}

proof fn played_in_some_round(season: Season, pupil: PupilId) {
  claim has_played(pupil, season) == events.took_part(all_rounds_of(season), pupil)
}

spec fn total_could_become(was: Total, total: Total) -> Bool {
  was.score.could_become(total.score)
    and (was.opponents is none or total.opponents == was.opponents)
}

proof fn entries_narrow(
  now: Season,
  later: Season,
  pupil: PupilId,
  before: [Entry],
  after: [Entry],
) {
  require now.could_become(later)
  require are_entries_of(before, pupil, now, now.events.size),
    are_entries_of(after, pupil, later, later.events.size)

  claim best_events.could_become(before, after)

  prove every was in before {
    every entry in after {
      if was.event == entry.event { was.performance.could_become(entry.performance) }
    }
  } by {
    events.a_performance_only_narrows(
      games_of(now.events[was.event].rounds),
      games_of(later.events[was.event].rounds),
      pupil,
      was.performance,
      entry.performance,
    )
  }

  prove every was in before {
    events.took_part(games_of(later.events[was.event].rounds), pupil)
      or (was.performance.score.low == 0 and was.performance.opponents is none)
  } by {
    events.only_the_unresolved_drop_out(
      games_of(now.events[was.event].rounds),
      games_of(later.events[was.event].rounds),
      pupil,
    )
  }

  prove every entry in after {
    events.took_part(games_of(now.events[entry.event].rounds), pupil)
  } by {
    events.only_the_unresolved_drop_out(
      games_of(now.events[entry.event].rounds),
      games_of(later.events[entry.event].rounds),
      pupil,
    )
  }
}

proof fn dropout_had_nothing(now: Season, later: Season, was: Contender) {
  require now.could_become(later), was.is_of(now), not has_played(was.pupil.id, later)

  claim was.total.score.low == 0 and was.total.score.high > 0

  prove every entry in was.entries {
    entry.performance.score.low == 0 and entry.performance.score.high > 0
  } by {
    events.only_the_unresolved_drop_out(
      games_of(now.events[entry.event].rounds),
      games_of(later.events[entry.event].rounds),
      was.pupil.id,
    )
  }

  best_events.open_events_give_an_open_total(was.entries, now.best_events, was.total)
}

// ## One age group

spec fn group_could_become(before: [Contender], after: [Contender]) -> Bool {
  before.all_distinct(was => was.pupil.id)
    and after.all_distinct(contender => contender.pupil.id)
    and (every contender in after {
      any was in before {
        was.pupil.id == contender.pupil.id and total_could_become(was.total, contender.total)
      }
    })
    and every was in before {
      (was.total.score.low == 0 and was.total.score.high > 0) or any contender in after {
        was.pupil.id == contender.pupil.id and total_could_become(was.total, contender.total)
      }
    }
}

proof fn group_narrows(
  now: Season,
  later: Season,
  pupils: [Pupil],
  age_group: Text,
  before: [Contender],
  after: [Contender],
) {
  require now.could_become(later)
  require are_contenders(before, age_group, pupils, now),
    are_contenders(after, age_group, pupils, later)

  claim group_could_become(before, after)
  claim every was in before {
    (any contender in after { contender.pupil.id == was.pupil.id })
      or not has_result(was.pupil.id, all_rounds_of(now))
  }

  prove every was in before {
    every contender in after {
      if was.pupil.id == contender.pupil.id { total_could_become(was.total, contender.total) }
    }
  } by {
    entries_narrow(now, later, was.pupil.id, was.entries, contender.entries)
    best_events.a_total_only_narrows(
      was.entries, contender.entries, now.best_events, was.total, contender.total,
    )
  }

  prove every contender in after {
    any was in before { was.pupil.id == contender.pupil.id }
  } by {
    results_stay(now, later, contender.pupil.id)
  }

  prove every was in before {
    (any contender in after { contender.pupil.id == was.pupil.id })
      or (was.total.score.low == 0
        and was.total.score.high > 0
        and not has_result(was.pupil.id, all_rounds_of(now)))
  } by {
    results_stay(now, later, was.pupil.id)
    if not has_played(was.pupil.id, later) { dropout_had_nothing(now, later, was) }
  }
}

proof fn tie_is_of_its_level(level: Points, group: [Contender]) {
  require group.all_distinct(contender => contender.pupil.id)

  claim tied_at(level, group).all_distinct(id => id)
  claim every id: PupilId {
    tied_at(level, group).has(id)
      == any contender in group { contender.pupil.id == id and is_at(level, contender) }
  }
}

proof fn a_tie_only_grows(level: Points, before: [Contender], after: [Contender]) {
  require group_could_become(before, after)

  claim every id in tied_at(level, before) { tied_at(level, after).has(id) }
  claim could_reach(level, before)
    or (not could_reach(level, after)
      and every id in tied_at(level, after) { tied_at(level, before).has(id) })

  tie_is_of_its_level(level, after)
}

proof fn row_narrows(
  now: Season,
  later: Season,
  before: [Contender],
  after: [Contender],
  was: PupilRow,
  row: PupilRow,
) {
  require now.could_become(later), group_could_become(before, after)
  require before.has(was.contender),
    after.has(row.contender),
    was.contender.pupil.id == row.contender.pupil.id
  require is_tiebreak_of(was.meetings, was.contender, before, all_rounds_of(now))
  require is_tiebreak_of(row.meetings, row.contender, after, all_rounds_of(later))

  claim has_narrowed(was, row)
  claim places.could_become(
    standing_of(was, all_rounds_of(now)).merit,
    standing_of(row, all_rounds_of(later)).merit,
  )

  spec level = was.contender.total.score.low
  results_stay(now, later, was.contender.pupil.id)
  if was.meetings is not :unresolved {
    rounds_narrow(now, later)
    tie_is_of_its_level(level, before)
    tie_is_of_its_level(level, after)
    a_tie_only_grows(level, before, after)
    meetings.a_resolved_tiebreak_stands(
      all_rounds_of(now),
      all_rounds_of(later),
      was.contender.pupil.id,
      tied_at(level, before),
      tied_at(level, after),
      could_reach(level, before),
      could_reach(level, after),
      was.meetings,
      row.meetings,
    )
  }
}

proof fn rows_narrow(
  now: Season,
  later: Season,
  roster: Roster,
  age_group: Text,
  before: [PupilRow],
  after: [PupilRow],
) {
  require now.could_become(later)
  require are_rows_of(before, age_group, now, roster), are_rows_of(after, age_group, later, roster)

  claim keeps_promises(before, after)

  spec first = standings_of(before, all_rounds_of(now))
  spec second = standings_of(after, all_rounds_of(later))
  group_narrows(now, later, roster.pupils, age_group, contenders_in(before), contenders_in(after))
  prove every i, was in before {
    every j, row in after {
      if was.contender.pupil.id == row.contender.pupil.id {
        has_narrowed(was, row) and places.could_become(first[i].merit, second[j].merit)
      }
    }
  } by {
    row_narrows(now, later, contenders_in(before), contenders_in(after), was, row)
  }

  prove every row in after {
    any was in before { was.contender.pupil.id == row.contender.pupil.id }
  }

  prove every i, was in before {
    places.could_drop_out(first[i].merit)
      or any row in after { was.contender.pupil.id == row.contender.pupil.id }
  }

  seasons.sheets_stay(now, later)
  prove every was in first {
    if not was.place.is_provisional {
      any row in second { row.id == was.id and row.place == was.place }
    }
  } by {
    places.a_final_row_stays(first, second, now.has_all_sheets(), was)
  }
}
