import ./samples { season_of }

fn school_points(events: List<List<Text>>) -> Text {
  rows = rank(season_of(events, best_events: 1), samples.roster())
  rows.map(row => "{row.name} {row.score.low}").join(", ")
}

test "points stay with the old school, even if the pupil moves in the middle of an event" {
  expect school_points([["ani half_bye"], ["ani bye", "ani bye"]]) == "Ashtarak 1.5, Oshakan 1.0"
}

test "a guest's points go to no school" {
  expect school_points([["bab draw guest, guest draw bab"]]) == "Byurakan 0.5"
}

test "an unresolved game or a missing sheet makes the schools' places provisional" {
  last_sheet: Text = each("bab win gor, gor win bab", "")
  rows = rank(season_of([["bab bye, gor half_bye", last_sheet]], 1), samples.roster())
  expect rows.map(row => row.place.is_provisional) == [true, true]
}

test "a school that may not have played at all has no final place" {
  (first, is_provisional) = each(("", true), ("gor loss guest, guest win gor", false))
  rows = rank(season_of([["bab bye, {first}", "bab bye, guest win gor"]], 1), samples.roster())
  expect rows[1].name == "Oshakan" and rows[1].place == Place { first: 2, last: 2, is_provisional }
}
