// The pupils' tables: one for each age group, from each pupil's best events.
import ./best_events { Entry, Total }
import ./events { Performance }
import ./meetings { Tiebreak }
import ./places { Merit, Place }
import ./rosters { Pupil, Roster }
import ./rounds { Round }
import ./seasons { Season }
import ./sheets { PupilId }

// A pupil who took part in at least one event.
pub data Contender { pupil: Pupil, entries: List<Entry>, total: Total }

pub data PupilRow { place: Place, contender: Contender, meetings: Tiebreak }

pub data GroupTable { age_group: Text, rows: List<PupilRow> }

fn contender_of(pupil: Pupil, by_event: [Map<PupilId, Performance>], season: Season) -> Contender? {
  var entries = List<Entry>()
  for event, performances in by_event {
    if performances.get(pupil.id) is some(performance) {
      entries.push(Entry { event, performance })
    }
  }

  if entries.is_empty() { return none }
  Contender { pupil, entries, total: best_events.total(entries, season.best_events) }
}

fn direct_meetings(group: [Contender], all_rounds: [Round]) -> Map<PupilId, Tiebreak> {
  certain = group.filter(contender => contender.total.score.is_exact())
  uncertain = group.filter(contender => not contender.total.score.is_exact())

  // Until a pupil's points are known, there's no saying whom they're tied with.
  var tiebreaks = Map.of(uncertain, contender => (contender.pupil.id, Tiebreak.unresolved))
  for level, tie in certain.group_by(contender => contender.total.score.low) {
    tied = tie.map(contender => contender.pupil.id)
    could_grow = uncertain.any(contender => contender.total.score.could_be(level))
    for pupil, tiebreak in meetings.among(tied, could_grow, all_rounds) {
      tiebreaks[pupil] = tiebreak
    }
  }

  tiebreaks
}

fn rank_group(group: [Contender], season: Season, all_rounds: [Round]) -> List<PupilRow> {
  tiebreaks = direct_meetings(group, all_rounds)
  field = group.map(contender => Merit {
    score: contender.total.score,
    meetings: tiebreaks[contender.pupil.id].value(),
    opponents: contender.total.opponents,
    has_result: all_rounds.any(round => round.outcome(contender.pupil.id).is_result()),
  })

  var rows = List.filled_by(group.size, at => PupilRow {
    place: season.place(field[at], field),
    contender: group[at],
    meetings: tiebreaks[group[at].pupil.id],
  })

  rows.sort_by(row => (row.place.first, row.place.last, row.contender.pupil.name[..]))
  rows
}

// Leaves out any age group in which nobody has played.
pub fn rank(season: Season, roster: Roster) -> List<GroupTable> {
  rounds_by_event = season.events.map(event => event.rounds.map(round => round.games))
  by_event = rounds_by_event.map(event => events.performances(event))
  all_rounds = rounds_by_event.flat_map(event => event)
  roster.age_groups.filter_map(age_group => {
    members = roster.pupils.filter(pupil => pupil.age_group == age_group)
    group = members.filter_map(pupil => contender_of(pupil, by_event, season))
    if group.is_empty() { return none }
    GroupTable { age_group, rows: rank_group(group, season, all_rounds) }
  })
}
