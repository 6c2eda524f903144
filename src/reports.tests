import tasks
import ./rosters { Pupil }
import ./samples { season_of }

const pupil_count = 1000
const bytes_per_pupil = 5_000  // A settled season needs less than 2,000.

// Makes a sheet for all of the pupils, from the lines of one board. A and B stand for its players.
fn on_every_board(lines: Str) -> Text {
  List
    .filled_by(pupil_count / 2, board => {
      lines.replace("A", "p{2 * board}").replace("B", "p{2 * board + 1}")
    })
    .join(",")
}

// Builds the report of two events with a round each. Going over the limit fails the test.
fn check_memory(first_board: Str, second_board: Str) {
  season =
    season_of([[on_every_board(first_board)], [on_every_board(second_board)]], best_events: 1)
  pupils = List.filled_by(pupil_count, at => Pupil {
    id: "p{at}",
    name: "Անի Հակոբյան",
    age_group: "U12",
    first_school: "Ashtarak",
  })

  roster = Roster { age_groups: ["U12"], pupils }
  limits = tasks.Limits { memory: pupil_count * bytes_per_pupil }
  expect tasks.isolated(limits: limits, () => build(season, roster).tables[0].rows.size)
    == pupil_count
}

test "a large tie needs little memory while only the winners' lines of a round are in" {
  check_memory("A win B, B loss A", "A win B")
}

test "the unresolved games need little memory when all visitors were given one id" {
  check_memory("A win B, B loss A", "A win guest, guest loss A")
}

const boards: List<Text> = [
  "A win B, B loss A",
  "A draw B, B draw A",
  "A win B",
  "A win B, B win A",
  "A bye, A half_bye, B bye",
  "A win guest, B win guest",
  "guest win A, guest win B",
]

test "the memory that a pupil needs is small, whatever has gone wrong on every board" {
  set_time_limit(120s)
  check_memory(each(boards), each(boards))
}
