import ./samples { day_of }

const sample = `
  {"age_groups": ["U10", "U12"], "pupils": [
    {"id": "ani", "name": "Անի", "age_group": "U12", "first_school": "Ashtarak", "transfers": [
      {"date": "2027-01-10", "to": "Byurakan"},
      {"date": "2026-11-01", "to": "Oshakan"}
    ]},
    {"id": "bab", "name": "Բաբկեն", "age_group": "U12", "first_school": "Oshakan"}
  ]}
  `

test "a pupil belongs to the new school from the day of the transfer" {
  ani = json.decode<Roster>(sample).pupils[0]
  expect ani.school_on(day_of("2026-10-31")) == "Ashtarak"
  expect ani.school_on(day_of("2026-11-01")) == "Oshakan"
  expect ani.school_on(day_of("2027-01-09")) == "Oshakan"
  expect ani.school_on(day_of("9999-12-31")) == "Byurakan"
}

test "a roster that contradicts itself is refused" {
  (right, wrong) = each(
    (`"bab"`, `"ani"`),
    ("2027-01-10", "2026-11-01"),
    (`"U10", "U12"`, `"U10"`),
    (`"U10"`, `"U12"`),
  )
  expect json.try_decode<Roster>(sample.replace(right, wrong)) is none
}
