import ./samples { season_of }

// Returns each pupil's place, such as "ani 1" or "ani 2-3", with "?" if it's provisional.
fn places_from(sheets: List<List<Text>>, count: best_events.EventCount = 1) -> Text {
  rows = rank(season_of(sheets, count), samples.roster()).flat_map(group => group.rows)
  described = rows.map(row => {
    last = if row.place.last > row.place.first { "-{row.place.last}" } else { "" }
    "{row.contender.pupil.id} {row.place.first}{last}{if row.place.is_provisional { "?" } else { "" }}"
  })

  described.join(", ")
}

test "each age group has its own table, without guests or pupils who never played" {
  expect places_from([["ani win eva, eva loss ani, bab loss guest, guest win bab, gor absent"]])
    == "eva 1, ani 1, bab 2"
  expect places_from([]) == ""
}

test "correcting a game between two opponents changes the order of the leaders" {
  first = "ani win gor, gor loss ani, bab win dav, dav loss bab"
  second = "ani bye, bab bye, gor win dav, dav loss gor"
  expect places_from([[first, second]]) == "ani 1, bab 2, gor 3, dav 4"
  expect places_from([[first, "{second}, dav win gor #1"]])
    == "ani 1-2?, bab 1-2?, dav 3-4?, gor 3-4?"
  expect places_from([[first, "{second}, dav win gor #1, gor loss dav #1"]])
    == "bab 1, ani 2, dav 3, gor 4"
}

test "a direct meeting breaks a tie even if its event is dropped" {
  expect places_from([["bab win ani, ani loss bab"], ["ani bye, bab bye", "ani bye, bab bye"]])
    == "bab 1, ani 2"
}

test "a tie isn't final while a third pupil could join it" {
  expect places_from([["bab win ani, ani loss bab", "ani bye, gor win guest"]])
    == "ani 1-3?, bab 1-3?, gor 1-3?"
}

test "every place is provisional while a sheet is still to come" {
  expect places_from([["bab win ani, ani loss bab"], [""]]) == "bab 1?, ani 2?"
}

test "a third pupil's report leaves an agreed win final, until the agreed lines are corrected" {
  first = "ani win bab, bab loss ani, gor win ani"
  second = "ani half_bye"
  expect places_from([[first, second]]) == "ani 1, bab 2-3?, gor 2-3?"

  // However Gor's own round is settled, Ani stays first.
  expect places_from([["{first}, gor bye #1", second]]) == "ani 1, gor 2, bab 3"
  expect places_from([["{first}, gor absent #1", second]]) == "ani 1, bab 2"

  // Giving Gor the game takes a correction of a settled result, which no final place is safe from.
  expect places_from([["{first}, ani loss gor #1, bab absent #1", second]]) == "gor 1, ani 2"
}

test "a pupil who may not have played at all has no final place" {
  misnamed = "ani win eva, ani win bab, bab loss ani"
  expect places_from([[misnamed]]).starts_with("eva 1?, ")
  expect places_from([["{misnamed}, ani win bab #1"]]) == "ani 1, bab 2"
  expect places_from([[misnamed, "eva loss guest, guest win eva"]]).starts_with("eva 1, ")
}
