// The schools' table. Every game counts for the school that the pupil was at on the day of its
// round.
import ./places { Merit, Place }
import ./points { Score }
import ./rosters { Roster }
import ./seasons { Season }

pub data SchoolRow { place: Place, name: Text, score: Score }

fn earnings(season: Season, roster: Roster) -> Map<Text, List<Score>> {
  pupils = Map.of(roster.pupils, pupil => (pupil.id, pupil))
  var by_school = Map<Text, List<Score>>()
  for event in season.events {
    for round in event.rounds {
      for player in round.games.players() {
        pupil = pupils.get(player) else continue  // A guest plays for no school of the district.
        earned = round.games.outcome(player).score()
        by_school.get_or_insert(pupil.school_on(round.date), []).push(earned)
      }
    }
  }

  by_school
}

// Schools have no tiebreaks, so those that are level share their places.
fn merit_of(earned: [Score]) -> Merit {
  has_result = earned.any(score => score.is_exact())
  Merit { score: points.total(earned), meetings: 0, opponents: 0, has_result }
}

pub fn rank(season: Season, roster: Roster) -> List<SchoolRow> {
  merits = earnings(season, roster).map((name, earned) => (name, merit_of(earned)))
  field = merits.map(((_, merit)) => merit)
  rows = merits.map(((name, merit)) => SchoolRow {
    place: season.place(merit, field),
    name,
    score: merit.score,
  })

  rows.sorted_by(row => (row.place.first, row.place.last, row.name))
}
