// The words and cells that get published, whatever the format.
import time { Date }
import unicode { Align }
import ./meetings { Tiebreak }
import ./notices { Notice }
import ./places { Place }
import ./points { Score }
import ./rosters { Roster }
import ./schools { SchoolRow }
import ./seasons { Season }
import ./standings { Contender, GroupTable, PupilRow }

pub data Column { heading: Text, align: Align }
pub data Row { cells: List<Text>, is_provisional: Bool }
pub data Table { title: Text, columns: List<Column>, rows: List<Row> }
pub data Report { title: Text, summary: Text, tables: List<Table>, notices: List<Notice> }

const key = Notice {
  title: "Key",
  items: [
    "* marks a provisional place, which an unresolved game or a missing sheet could change",
    "2-3 is a shared place, or with * the places that the games so far could give",
    "3.0-4.0 is the confirmed points, and the most that unresolved games could make them",
    "Direct is the first tiebreak, from meetings between tied pupils, or - if it doesn't apply",
    "Opponents is the second tiebreak, from opponents' scores in the events that count",
    "? marks an unresolved tiebreak, and ( ) an event that doesn't count on the results so far",
    "An agreed game counts even if a third player disputes it, and correcting it can move any place",
  ],
}

fn left(heading: Str) -> Column { Column { heading, align: :left } }
fn right(heading: Str) -> Column { Column { heading, align: :right } }

fn event_code(event: Int) -> Text { "E{event + 1}" }

fn score_text(score: Score) -> Text {
  if score.is_exact() { "{score.low}" } else { "{score.low}-{score.high}" }
}

fn meetings_text(tiebreak: Tiebreak) -> Text {
  match tiebreak {
    :scored(earned) => "{earned}"
    :unused => "-"
    :unresolved => "?"
  }
}

fn event_text(contender: Contender, event: Int) -> Text {
  played = contender.entries.first_where(entry => entry.event == event) else return "-"
  score = score_text(played.performance.score)
  if contender.total.counted.has(played) { score } else { "({score})" }
}

fn placed_row(place: Place, cells: List<Text>) -> Row {
  var label = "{place.first}"
  if place.last > place.first { label += "-{place.last}" }
  if place.is_provisional { label += "*" }
  Row { cells: [label] + cells, is_provisional: place.is_provisional }
}

fn pupil_row(row: PupilRow, event_count: Size, as_of: Date) -> Row {
  pupil = row.contender.pupil
  total = row.contender.total
  cells: List<Text> = [
    pupil.name,
    pupil.id,
    pupil.school_on(as_of),
    score_text(total.score),
    meetings_text(row.meetings),
    if total.opponents is some(opponents) { "{opponents}" } else { "?" },
  ]
  placed_row(
    row.place,
    cells + List.filled_by(event_count, event => event_text(row.contender, event)),
  )
}

fn group_table(group: GroupTable, event_count: Size, as_of: Date) -> Table {
  columns = ["Place", "Pupil", "Id", "School"].map(left)
    + ["Points", "Direct", "Opponents"].map(right)
    + List.filled_by(event_count, event => right(event_code(event)))
  rows = group.rows.map(row => pupil_row(row, event_count, as_of))
  Table { title: group.age_group, columns, rows }
}

fn school_table(ranked: [SchoolRow]) -> Table {
  Table {
    title: "Schools",
    columns: [left("Place"), left("School"), right("Points")],
    rows: ranked.map(row => placed_row(row.place, [row.name, score_text(row.score)])),
  }
}

pub fn build(season: Season, roster: Roster) -> Report {
  open = notices.gather(season, roster)
  as_of = season.last_played()
    else return Report { title: season.name, summary: "No results yet.", tables: [], notices: open }

  groups =
    standings.rank(season, roster).map(group => group_table(group, season.events.size, as_of))
  codes =
    List.filled_by(season.events.size, event => "{event_code(event)}: {season.events[event].name}")
  Report {
    title: season.name,
    summary: "Results up to {as_of}, from each pupil's best {season.best_events.with_noun("event", "events")}.",
    tables: groups + [school_table(schools.rank(season, roster))],
    notices: open + [Notice { title: "Events", items: codes }, key],
  }
}
