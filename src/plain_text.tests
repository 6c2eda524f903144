import ./samples { season_of }

test "the tables show what's final, provisional, unresolved and dropped" {
  season = season_of(
    [
      [
        "ani win bab, bab loss ani, gor draw dav, dav draw gor",
        "ani win gor, gor loss ani, bab win dav, dav win bab",
      ],
      ["ani half_bye", "ani bye"],
    ],
    best_events: 1,
  )
  (tables, _) = render(reports.build(season, samples.roster())).cut_text("\n\nUnresolved games")
  expect tables == """
    Test season
    Results up to 2027-02-02, from each pupil's best 1 event.

    U12
    Place  Pupil   Id   School     Points  Direct  Opponents       E1     E2
    1      Ani     ani  Oshakan       2.0       -          ?      2.0  (1.5)
    2-4*   Babken  bab  Byurakan  0.0-1.0       ?          ?  0.0-1.0      -
    2-4*   Davit   dav  Byurakan  0.5-1.5       ?          ?  0.5-1.5      -
    2-4*   Gor     gor  Oshakan       0.5       ?          ?      0.5      -

    Schools
    Place  School     Points
    1-2*   Ashtarak      2.5
    1-3*   Byurakan  0.5-2.5
    2-3*   Oshakan       1.5
    """
}

test "a season that hasn't begun has no tables" {
  expect render(reports.build(season_of([[""]], 1), samples.roster())) == """
    Test season
    No results yet.

    Sheets that are missing or unfinished
      Cup 1, round 1: scheduled for 2027-01-01

    """
}

test "no name can send a command to the terminal" {
  var season = season_of([["ani bye, \u{1b}[2J bye"]], 1), roster = samples.roster()
  season.name = "\u{1b}[2J"
  season.events[0].name = "\u{1b}[2J"
  roster.pupils[0].name = "\u{1b}[2J"
  expect not render(reports.build(season, roster)).contains("\u{1b}")
}
