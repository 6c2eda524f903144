// Short ways to write the inputs of tests.
import time { Date }
import ./best_events { EventCount }
import ./rosters { Pupil, Roster, Transfer }
import ./rounds { Round }
import ./seasons { Event, ScheduledRound, Season }
import ./sheets { Line, Result }

// Reads lines such as "ani win bab, bab loss ani, gor bye". A line that ends in "#2" has
// revision 2.
pub fn lines_of(text: Text) -> List<Line> {
  text.split(',').filter(part => not part.is_blank()).map(part => line_of(part))
}

fn line_of(text: Str) -> Line {
  (version, revision) = text.cut('#')
  words = version.words().list()
  Line {
    pupil: words[0],
    result: Result.from_name(words[1]) else panic("no such result"),
    opponent: if words.size > 2 { words[2] } else { none },
    revision: (revision else "0").to_int() else panic("a revision is a number"),
  }
}

pub fn day_of(text: Text) -> Date { Date.read(text) else panic("that isn't a date") }

// Makes a season from each event's sheets. The first event's rounds are on 1, 2, 3… January 2027,
// the second's are in February, and so on. An empty sheet is one that's still to come.
pub fn season_of(events: List<List<Text>>, best_events: EventCount) -> Season {
  var season = Season { name: "Test season", best_events, events: [] }
  for month, sheets in events {
    rounds = List.filled_by(sheets.size, day => ScheduledRound {
      date: Date.of(2027, month + 1, day + 1) else panic("too many events or rounds"),
      is_complete: not sheets[day].is_empty(),
      games: Round(lines_of(sheets[day])),
    })

    season.events.push(Event { name: "Cup {month + 1}", rounds })
  }

  season
}

// Ani moves to Oshakan on 2 February 2027, and Eva is in an age group of her own.
pub fn roster() -> Roster {
  transfers: List<Transfer> = [Transfer { date: day_of("2027-02-02"), to: "Oshakan" }]
  Roster {
    age_groups: ["U8", "U12"],
    pupils: [
      Pupil { id: "ani", name: "Ani", age_group: "U12", first_school: "Ashtarak", transfers },
      Pupil { id: "bab", name: "Babken", age_group: "U12", first_school: "Byurakan" },
      Pupil { id: "gor", name: "Gor", age_group: "U12", first_school: "Oshakan" },
      Pupil { id: "dav", name: "Davit", age_group: "U12", first_school: "Byurakan" },
      Pupil { id: "eva", name: "Eva", age_group: "U8", first_school: "Ashtarak" },
    ],
  }
}
