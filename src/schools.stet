// The schools' table. Every game counts for the school that the pupil was at on the day of its
// round.
part proofs/schools

import ./places { Merit, Place, Standing }
import ./points { Points, Score }
import ./rosters { Pupil, Roster }
import ./seasons { ScheduledRound, Season, schedule }
import ./sheets { PupilId }
import ./sums

pub data SchoolRow { place: Place, name: Text, score: Score }

// What can be added up for a school: either end of its score, the rounds that its pupils took part
// in, and those of them that are settled.
pub spec type Measure = confirmed | possible | rounds | results

spec fn Measure.of(self, score: Score) -> Points {
  match self {
    :confirmed => score.low
    :possible => score.high
    :rounds => 1
    :results => if score.is_exact() { 1 } else { 0 }
  }
}

// What a pupil's round gives to a school, which is nothing unless they were at it on that day.
spec fn credit(round: ScheduledRound, pupil: Pupil, school: Text, measure: Measure) -> Points {
  if round.games.has_player(pupil.id) and pupil.school_on(round.date) == school {
    measure.of(round.games.outcome(pupil.id).score())
  } else {
    0
  }
}

spec fn earned_in(
  round: ScheduledRound,
  pupils: [Pupil],
  school: Text,
  measure: Measure,
) -> Points {
  pupils.sum(pupil => credit(round, pupil, school, measure))
}

pub spec fn earned_by(
  school: Text,
  played: [ScheduledRound],
  pupils: [Pupil],
  measure: Measure,
) -> Points {
  played.sum(round => earned_in(round, pupils, school, measure))
}

type Earnings = Map<Text, List<Score>>

fn add_round(edit by_school: Earnings, round: ScheduledRound, pupils: Map<PupilId, Pupil>) {
  proved require every id, pupil in pupils { pupil.id == id }
  claim every school: Text {
    every measure: Measure {
      held(by_school, school, measure)
        == held(old by_school, school, measure) + earned_in(round, pupils.values(), school, measure)
    }
  }

  claim if are_in_use(old by_school) { are_in_use(by_school) }

  players = round.games.players()
  for at, player in players {
    invariant every school: Text {
      every measure: Measure {
        held(by_school, school, measure)
          == held(old by_school, school, measure)
            + players[..at].sum(id => credit_by_id(round, pupils, id, school, measure))
      }
    }

    pupil = pupils.get(player) else continue  // A guest plays for no school of the district.
    earned = round.games.outcome(player).score()
    by_school.get_or_insert(pupil.school_on(round.date), []).push(earned)
  }

  prove every school: Text {
    every measure: Measure {
      players.sum(id => credit_by_id(round, pupils, id, school, measure))
        == earned_in(round, pupils.values(), school, measure)
    }
  } by {
    each_pupil_counts_once(round, players, pupils, school, measure)
  }
}

fn earnings(season: Season, roster: Roster) -> Earnings {
  claim are_from(result, schedule(season.events), roster.pupils)

  pupils = Map.of(roster.pupils, pupil => (pupil.id, pupil))
  prove pupils.values() == roster.pupils
  var by_school = Earnings()
  for done, event in season.events {
    invariant are_from(by_school, schedule(season.events[..done]), roster.pupils)

    for at, round in event.rounds {
      invariant are_from(
        by_school,
        schedule(season.events[..done]) + event.rounds[..at],
        roster.pupils,
      )

      add_round(edit by_school, round, pupils)
    }
  }

  by_school
}

// Schools have no tiebreaks, so those that are level share their places.
fn merit_of(earned: [Score]) -> Merit {
  claim is_total_of(result, earned)

  has_result = earned.any(score => score.is_exact())
  Merit { score: points.total(earned), meetings: 0, opponents: 0, has_result }
}

fn merits_of(season: Season, roster: Roster) -> List<(Text, Merit)> {
  claim are_merits_of(result, schedule(season.events), roster.pupils)

  by_school = earnings(season, roster)
  merits = by_school.map((name, earned) => (name, merit_of(earned)))
  prove every (name, merit) in merits {
    by_school.has(name) and is_total_of(merit, by_school[name])
  }

  prove every (name, merit) in merits {
    is_merit_of(merit, name, schedule(season.events), roster.pupils)
  }

  merits
}

pub fn rank(season: Season, roster: Roster) -> List<SchoolRow> {
  spec played = schedule(season.events)

  // A school has one row if anyone played for it, and otherwise none.
  claim result.all_distinct(row => row.name)
  claim every school: Text {
    result.any(row => row.name == school) == (earned_by(school, played, roster.pupils, :rounds) > 0)
  }

  // It has each point that a pupil earned on a day when they were at it, and no others.
  claim every row in result {
    row.score.low == earned_by(row.name, played, roster.pupils, :confirmed)
      and row.score.high == earned_by(row.name, played, roster.pupils, :possible)
  }

  claim any rows: List<SchoolRow> {
    is_permutation(result, rows) and is_ranking(rows, season, roster)
  }

  merits = merits_of(season, roster)
  field = merits.map(((_, merit)) => merit)
  rows = merits.map(((name, merit)) => SchoolRow {
    place: season.place(merit, field),
    name,
    score: merit.score,
  })

  prove standings_of(rows, season, roster).map(standing => standing.merit) == field
  prove every row in rows { 0 <= row.score.low <= row.score.high } by {
    measures_agree(row.name, played, roster.pupils)
  }

  prove is_ranking(rows, season, roster)
  rows.sorted_by(row => (row.place.first, row.place.last, row.name))
}
