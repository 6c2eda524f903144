import ./samples { lines_of }

// Returns the points of Ani, Babken and Gor, with "?" for one whose round is unresolved.
fn points_from(sheet: Text) -> Text {
  round = Round(lines_of(sheet))
  pupils: List<PupilId> = ["ani", "bab", "gor"]
  pupils
    .map(pupil => if round.outcome(pupil) is :settled(agreed, _) { "{agreed.points}" } else { "?" })
    .join(" ")
}

test "a game counts once when both versions agree" {
  expect points_from("ani win bab, bab loss ani") == "1.0 0.0 0.0"
  expect points_from("ani draw bab, bab draw ani") == "0.5 0.5 0.0"
  expect points_from("ani win bab, bab loss ani, ani win bab, bab loss ani #1") == "1.0 0.0 0.0"
}

test "byes and forfeits" {
  expect points_from("ani bye, bab half_bye, gor absent") == "1.0 0.5 0.0"
  expect points_from("ani forfeit_loss bab, bab forfeit_win ani") == "0.0 1.0 0.0"
  expect points_from("ani forfeit_loss bab, bab forfeit_loss ani") == "0.0 0.0 0.0"
}

test "contradictory or missing versions leave both players unresolved" {
  sheet = each(
    "ani win bab, bab win ani",
    "ani loss bab, bab loss ani",
    "ani win bab, bab draw ani",
    "ani win bab, bab forfeit_loss ani",
    "ani forfeit_win bab, bab forfeit_win ani",
    "ani win bab, ani draw bab, bab loss ani",
    "ani win bab, bab bye",
    "ani win bab, bab absent",
    "ani win bab",
    "ani forfeit_win bab",
  )
  expect points_from(sheet) == "? ? 0.0"
}

test "nobody gets two games in one round" {
  expect points_from("ani win bab, bab loss ani, ani win gor, gor loss ani") == "? ? ?"
}

test "a third player's line doesn't undo a game that both players agree on" {
  expect points_from("ani win bab, bab loss ani, gor win ani") == "1.0 0.0 ?"
}

test "a correction can settle a game, reopen it or withdraw it" {
  expect points_from("ani win bab, bab win ani, ani loss bab #1") == "0.0 1.0 0.0"
  expect points_from("ani win bab, bab loss ani, bab draw ani #1") == "? ? 0.0"
  expect points_from("ani win bab, ani absent #1") == "0.0 0.0 0.0"
}

test "the players include one who is only named, and not one who is absent" {
  expect Round(lines_of("ani win bab, gor absent")).players() == ["ani", "bab"]
}
