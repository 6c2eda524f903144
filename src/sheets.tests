import ./samples { lines_of }

test "the highest revision is in force, wherever it stands on the sheet" {
  lines = lines_of("ani win bab, ani draw bab #2, bab draw ani, ani loss bab #1")
  expect in_force(lines) == lines_of("ani draw bab #2, bab draw ani")
}

test "neither of two lines with the same revision replaces the other" {
  lines = lines_of("ani win bab #1, ani loss bab #1")
  expect in_force(lines) == lines
}

test "a sheet is read from JSON" {
  sheet = json.decode<Sheet>(`
    {"complete": true, "lines": [
      {"pupil": "ani", "result": "forfeit_win", "opponent": "bab", "revision": 3},
      {"pupil": "gor", "result": "bye"}
    ]}
    `)
  expect sheet == Sheet { complete: true, lines: lines_of("ani forfeit_win bab #3, gor bye") }
}

test "a line that makes no sense is refused" {
  line = each(
    `{"pupil": "ani", "result": "win"}`,
    `{"pupil": "ani", "result": "bye", "opponent": "bab"}`,
    `{"pupil": "ani", "result": "draw", "opponent": "ani"}`,
    `{"pupil": "ani", "result": "0.75", "opponent": "bab"}`,
    `{"pupil": "", "result": "bye"}`,
  )
  expect json.try_decode<Sheet>("\{\"complete\": true, \"lines\": [{line}]\}") is none
}
