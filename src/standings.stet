// The pupils' tables: one for each age group, from each pupil's best events.
part proofs/standings, proofs/final_places

import ./best_events { Entry, Total }
import ./events { Performance }
import ./meetings { Tiebreak }
import ./places { Merit, Place, Standing }
import ./points { Points }
import ./rosters { Pupil, Roster }
import ./rounds { Round }
import ./seasons { ScheduledRound, Season, schedule }
import ./sheets { PupilId }

// A pupil who took part in at least one event.
pub data Contender { pupil: Pupil, entries: List<Entry>, total: Total }

pub data PupilRow { place: Place, contender: Contender, meetings: Tiebreak }

pub data GroupTable { age_group: Text, rows: List<PupilRow> }

fn contender_of(pupil: Pupil, by_event: [Map<PupilId, Performance>], season: Season) -> Contender? {
  proved require are_performances_of(by_event, season)
  claim (result is not none) == has_played(pupil.id, season)
  claim if result is some(contender) { contender.pupil == pupil and contender.is_of(season) }

  var entries = List<Entry>()
  for event, performances in by_event {
    invariant are_entries_of(entries, pupil.id, season, event)

    if performances.get(pupil.id) is some(performance) {
      proof events.performance_is_valid(
        performance,
        games_of(season.events[event].rounds),
        pupil.id,
      )
      entries.push(Entry { event, performance })
    }
  }

  if entries.is_empty() { return none }
  total = best_events.total(entries, season.best_events)

  // Comparing the total with itself shows that its low end isn't above its high end.
  proof best_events.a_total_only_narrows(entries, entries, season.best_events, total, total)
  Contender { pupil, entries, total }
}

fn contenders(
  age_group: Text,
  roster: Roster,
  by_event: [Map<PupilId, Performance>],
  season: Season,
) -> List<Contender> {
  proved require are_performances_of(by_event, season)
  claim are_contenders(result, age_group, roster.pupils, season)

  var group = List<Contender>()
  prove roster.pupils.all_distinct(pupil => pupil.id)
  for at, pupil in roster.pupils {
    invariant are_contenders(group, age_group, roster.pupils[..at], season)

    if pupil.age_group == age_group and contender_of(pupil, by_event, season) is some(contender) {
      prove every other in group { other.pupil.id != pupil.id }
      group.push(contender)
    }
  }

  group
}

fn direct_meetings(group: [Contender], all_rounds: [Round]) -> Map<PupilId, Tiebreak> {
  proved require group.all_distinct(contender => contender.pupil.id)
  claim every contender in group {
    result.get(contender.pupil.id) is some(tiebreak)
      and is_tiebreak_of(tiebreak, contender, group, all_rounds)
  }

  certain = group.filter(contender => contender.total.score.is_exact())
  uncertain = group.filter(contender => not contender.total.score.is_exact())

  // Until a pupil's points are known, there's no saying whom they're tied with.
  var tiebreaks = Map.of(uncertain, contender => (contender.pupil.id, Tiebreak.unresolved))
  ties = certain.group_by(contender => contender.total.score.low)
  for level, tie in ties {
    invariant every contender in group {
      (contender.total.score.is_exact() and _rest.has(contender.total.score.low))
        or (tiebreaks.get(contender.pupil.id) is some(tiebreak)
          and is_tiebreak_of(tiebreak, contender, group, all_rounds))
    }

    tied = tie.map(contender => contender.pupil.id)
    could_grow = uncertain.any(contender => contender.total.score.could_be(level))
    proof tie_is_grouped(level, group)
    prove tie == certain.filter(contender => contender.total.score.low == level)
    prove tie == group.filter(contender => is_at(level, contender))
    prove tied == tied_at(level, group)
    prove could_grow == could_reach(level, group)
    prove every contender in group { tied.has(contender.pupil.id) == is_at(level, contender) }
    add_all(edit tiebreaks, meetings.among(tied, could_grow, all_rounds))
  }

  tiebreaks
}

fn add_all(edit tiebreaks: Map<PupilId, Tiebreak>, more: Map<PupilId, Tiebreak>) {
  claim every pupil: PupilId {
    tiebreaks.get(pupil) == (more.get(pupil) else (old tiebreaks).get(pupil))
  }

  for pupil, tiebreak in more { tiebreaks[pupil] = tiebreak }
}

fn merit_of(contender: Contender, tiebreak: Tiebreak, all_rounds: [Round]) -> Merit {
  claim result == merit_in(contender, tiebreak, all_rounds)

  Merit {
    score: contender.total.score,
    meetings: tiebreak.value(),
    opponents: contender.total.opponents,
    has_result: all_rounds.any(round => round.outcome(contender.pupil.id).is_result()),
  }
}

fn rank_group(group: [Contender], season: Season, all_rounds: [Round]) -> List<PupilRow> {
  proved require are_of(group, season), identical(all_rounds, all_rounds_of(season))
  claim any rows: List<PupilRow> {
    is_permutation(result, rows) and contenders_in(rows) == group and is_ranking(rows, season)
  }

  tiebreaks = direct_meetings(group, all_rounds)
  field = group.map(contender => merit_of(contender, tiebreaks[contender.pupil.id], all_rounds))
  var rows = List.filled_by(group.size, at => PupilRow {
    place: season.place(field[at], field),
    contender: group[at],
    meetings: tiebreaks[group[at].pupil.id],
  })

  prove contenders_in(rows) == group
  prove standings_of(rows, all_rounds).map(standing => standing.merit) == field
  prove places.are_ranked(standings_of(rows, all_rounds), season.has_all_sheets())
  rows.sort_by(row => (row.place.first, row.place.last, row.contender.pupil.name[..]))
  rows
}

// Leaves out any age group in which nobody has played.
pub fn rank(season: Season, roster: Roster) -> List<GroupTable> {
  claim every ranked in result { ranked.is_of(season, roster) }
  claim every pupil in roster.pupils {
    if has_played(pupil.id, season) { result.any(ranked => ranked.age_group == pupil.age_group) }
  }

  rounds_by_event = season.events.map(event => event.rounds.map(round => round.games))
  by_event = rounds_by_event.map(event => events.performances(event))
  all_rounds = rounds_by_event.flat_map(event => event)
  proof all_games(season.events, rounds_by_event)

  var tables = List<GroupTable>()
  for at, age_group in roster.age_groups {
    invariant every pupil in roster.pupils {
      if has_played(pupil.id, season) and roster.age_groups[..at].has(pupil.age_group) {
        tables.any(ranked => ranked.age_group == pupil.age_group)
      }
    }

    group = contenders(age_group, roster, by_event, season)
    if group.is_empty() { continue }
    tables.push(GroupTable { age_group, rows: rank_group(group, season, all_rounds) })
  }

  tables
}
