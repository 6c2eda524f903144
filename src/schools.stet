// The schools' table. Every game counts for the school that the pupil was at on the day of its
// round.
import ./places { Merit, Place }
import ./points { Score }
import ./rosters { Roster }
import ./seasons { Season }

pub data SchoolRow { place: Place, name: Text, score: Score }

fn earnings(season: Season, roster: Roster) -> Map<Text, List<Score>> {
  pupils = Map.of(roster.pupils, pupil => (pupil.id, pupil))
  var by_school = Map<Text, List<Score>>()
  for event in season.events {
    for round in event.rounds {
      for player in round.games.players() {
        pupil = pupils.get(player) else continue  // A guest plays for no school of the district.
        earned = round.games.outcome(player).score()
        by_school.get_or_insert(pupil.school_on(round.date), []).push(earned)
      }
    }
  }

  by_school
}

// Schools have no tiebreaks, so those that are level share their places.
fn merit_of(score: Score) -> Merit { Merit { score, meetings: 0, opponents: 0 } }

pub fn rank(season: Season, roster: Roster) -> List<SchoolRow> {
  totals = earnings(season, roster).map((name, earned) => (name, points.total(earned)))
  field = totals.map(((_, score)) => merit_of(score))
  rows = totals.map(((name, score)) => SchoolRow {
    place: season.place(merit_of(score), field),
    name,
    score,
  })

  rows.sorted_by(row => (row.place.first, row.place.last, row.name))
}
