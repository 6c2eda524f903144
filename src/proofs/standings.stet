// What a table has to be, in terms of the season's rounds.
part of standings

spec fn games_of(played: [ScheduledRound]) -> [Round] { played.map(round => round.games) }

spec fn all_rounds_of(season: Season) -> [Round] { games_of(schedule(season.events)) }

proof fn all_games(listed: [seasons.Event], by_event: [List<Round>]) {
  require by_event.size == listed.size,
    every at, event in listed { identical(by_event[at], games_of(event.rounds)) }

  claim identical(by_event.flat_map(event => event), games_of(schedule(listed)))

  if listed.size > 0 {
    all_games(listed[..listed.size - 1], by_event[..listed.size - 1])
  }
}

spec fn are_performances_of(by_event: [Map<PupilId, Performance>], season: Season) -> Bool {
  by_event.size == season.events.size and every at, event in season.events {
    (every pupil: PupilId {
      by_event[at].has(pupil) == events.took_part(games_of(event.rounds), pupil)
    })
      and every pupil, performance in by_event[at] {
        performance.is_of(games_of(event.rounds), pupil)
      }
  }
}

// ## Who is in a table, and with what total

pub spec fn has_played(pupil: PupilId, season: Season) -> Bool {
  any event in season.events { events.took_part(games_of(event.rounds), pupil) }
}

// Whether there's one entry for each of the first `count` events that the pupil took part in.
spec fn are_entries_of(entries: [Entry], pupil: PupilId, season: Season, count: Int) -> Bool {
  count <= season.events.size
    and best_events.are_valid(entries)
    and (every entry in entries {
      0 <= entry.event < count
        and events.took_part(games_of(season.events[entry.event].rounds), pupil)
        and entry.performance.is_of(games_of(season.events[entry.event].rounds), pupil)
    })
    and every at in 0..count {
      if events.took_part(games_of(season.events[at].rounds), pupil) {
        any entry in entries { entry.event == at }
      }
    }
}

spec fn Contender.is_of(self, season: Season) -> Bool {
  has_played(@pupil.id, season)
    and are_entries_of(@entries, @pupil.id, season, season.events.size)
    and @total.is_of(@entries, season.best_events)
    and 0 <= @total.score.low <= @total.score.high
}

spec fn are_of(group: [Contender], season: Season) -> Bool {
  group.all_distinct(contender => contender.pupil.id)
    and every contender in group { contender.is_of(season) }
}

spec fn are_contenders(
  group: [Contender],
  age_group: Text,
  pupils: [Pupil],
  season: Season,
) -> Bool {
  are_of(group, season)
    and (every contender in group {
      pupils.has(contender.pupil) and contender.pupil.age_group == age_group
    })
    and every pupil in pupils {
      if pupil.age_group == age_group and has_played(pupil.id, season) {
        any contender in group { contender.pupil == pupil }
      }
    }
}

// ## Who is tied with whom

spec fn is_at(level: Points, contender: Contender) -> Bool {
  contender.total.score.low == level and contender.total.score.high == level
}

spec fn tied_at(level: Points, group: [Contender]) -> [PupilId] {
  group.filter(contender => is_at(level, contender)).map(contender => contender.pupil.id)
}

proof fn tie_is_grouped(level: Points, group: [Contender]) {
  claim group
      .filter(contender => contender.total.score.is_exact())
      .filter(contender => contender.total.score.low == level)
    == group.filter(contender => is_at(level, contender))
}

spec fn could_reach(level: Points, group: [Contender]) -> Bool {
  any contender in group {
    not is_at(level, contender) and contender.total.score.low <= level <= contender.total.score.high
  }
}

// The direct tiebreak is unresolved until the pupil's own points are known. After that it's among
// those with the same points, and waits for anyone whom an unresolved game could bring level.
spec fn is_tiebreak_of(
  tiebreak: Tiebreak,
  contender: Contender,
  group: [Contender],
  all_rounds: [Round],
) -> Bool {
  level = contender.total.score.low
  if not is_at(level, contender) { return tiebreak is :unresolved }
  tiebreak.is_of(contender.pupil.id, tied_at(level, group), could_reach(level, group), all_rounds)
}

// ## Their places

spec fn has_result(pupil: PupilId, all_rounds: [Round]) -> Bool {
  any round in all_rounds {
    round.has_player(pupil) and round.outcome(pupil) is not :unresolved
  }
}

spec fn merit_in(contender: Contender, tiebreak: Tiebreak, all_rounds: [Round]) -> Merit {
  Merit {
    score: contender.total.score,
    meetings: match tiebreak {
      :scored(earned) => earned
      :unused => 0
      :unresolved => none
    },
    opponents: contender.total.opponents,
    has_result: has_result(contender.pupil.id, all_rounds),
  }
}

spec fn standing_of(row: PupilRow, all_rounds: [Round]) -> Standing {
  Standing {
    id: row.contender.pupil.id,
    merit: merit_in(row.contender, row.meetings, all_rounds),
    place: row.place,
  }
}

spec fn standings_of(rows: [PupilRow], all_rounds: [Round]) -> [Standing] {
  rows.map(row => standing_of(row, all_rounds))
}

spec fn contenders_in(rows: [PupilRow]) -> [Contender] { rows.map(row => row.contender) }

spec fn is_ranking(rows: [PupilRow], season: Season) -> Bool {
  all_rounds = all_rounds_of(season)
  places.are_ranked(standings_of(rows, all_rounds), season.has_all_sheets()) and every row in rows {
    is_tiebreak_of(row.meetings, row.contender, contenders_in(rows), all_rounds)
  }
}

spec fn are_rows_of(rows: [PupilRow], age_group: Text, season: Season, roster: Roster) -> Bool {
  are_contenders(contenders_in(rows), age_group, roster.pupils, season) and is_ranking(rows, season)
}

// Whether it has one row for each pupil of its age group who played, with the right total,
// tiebreaks and place.
pub spec fn GroupTable.is_of(self, season: Season, roster: Roster) -> Bool {
  any rows: List<PupilRow> {
    is_permutation(@rows, rows) and are_rows_of(rows, @age_group, season, roster)
  }
}
