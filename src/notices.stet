// What the teachers still have to chase: unresolved games, missing sheets and unknown players.
import ./rosters { Roster }
import ./rounds { Round }
import ./seasons { ScheduledRound, Season }
import ./sheets { Line, PupilId, Result }

pub data Notice { title: Text, items: List<Text> }

type Directory { names: Map<PupilId, Text> }

// The id is given too, since it's what a correction needs, and two pupils may share a name.
fn Directory.label(self, pupil: PupilId) -> Text {
  if @names.get(pupil) is some(name) { "{name} ({pupil})" } else { pupil }
}

table wording(reported: Result) -> Str {
  :win          => "a win"
  :draw         => "a draw"
  :loss         => "a loss"
  :forfeit_win  => "a win by forfeit"
  :forfeit_loss => "a loss by forfeit"
  :bye          => "a bye"
  :half_bye     => "a half-point bye"
  :absent       => "being absent"
}

fn Directory.describe_line(self, line: Line) -> Text {
  opponent = line.opponent else return wording(line.result)
  "{wording(line.result)} against {@label(opponent)}"
}

fn Directory.describe_version(self, pupil: PupilId, parties: [PupilId], round: Round) -> Text {
  var lines = round.lines_from(pupil)
  others = Set.of(lines.filter_map(line => line.opponent)).count(named => not parties.has(named))

  // Each of a pupil's games is listed by itself if they report several, so a count will do here.
  if others > 1 { lines.retain(line => parties.has(line.opponent else pupil)) }
  var versions = Set.of(lines.map(line => @describe_line(line))).keys()
  if others > 1 { versions.push("games against {others} other players") }
  "{@label(pupil)} reports {if versions.is_empty() { "nothing" } else { versions.join(" and also ") }}"
}

fn Directory.describe_disputes(self, round: Round) -> List<Text> {
  round.disputes()
    .map(parties => parties.map(pupil => @describe_version(pupil, parties, round)).join(", but "))
}

// Collects what `describe` says of each round, with the round's name in front.
fn by_round(season: Season, describe: fn(ScheduledRound) -> List<Text>) -> List<Text> {
  var items = List<Text>()
  for event in season.events {
    for index, round in event.rounds {
      for item in describe(round) { items.push("{event.name}, round {index + 1}: {item}") }
    }
  }

  items
}

// Leaves out any notice that has nothing to say.
pub fn gather(season: Season, roster: Roster) -> List<Notice> {
  directory = Directory { names: Map.of(roster.pupils, pupil => (pupil.id, pupil.name)) }
  disputes = by_round(season, round => directory.describe_disputes(round.games))
  awaited =
    by_round(season, round => if round.is_complete { [] } else { ["scheduled for {round.date}"] })
  players = season.events.flat_map(event => event.rounds.flat_map(round => round.games.players()))
  guests = Set.of(players).keys().filter(pupil => not directory.names.has(pupil)).sorted()
  [
    Notice { title: "Unresolved games", items: disputes },
    Notice { title: "Sheets that are missing or unfinished", items: awaited },
    Notice {
      title: "Not on the roster, so counted as guests",
      items: guests.map(guest => directory.label(guest)),
    },
  ].filter(notice => not notice.items.is_empty())
}
