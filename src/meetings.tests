import ./samples { lines_of }

fn tiebreaks(tied: List<PupilId>, sheets: List<Text>, could_grow: Bool = false) -> List<Tiebreak> {
  among(tied, could_grow, sheets.map(sheet => Round(lines_of(sheet)))).values()
}

const ani_beats_bab = "ani win bab, bab loss ani"
const gor_beats_ani = "gor win ani, ani loss gor"
const bab_draws_gor = "bab draw gor, gor draw bab"

test "the winner of a direct meeting is ahead" {
  expect tiebreaks(["ani", "bab"], [ani_beats_bab, gor_beats_ani]) == [:scored(1), :scored(0)]
}

test "beating the same rival twice is one match won" {
  season: List<Text> = [ani_beats_bab, ani_beats_bab, gor_beats_ani, bab_draws_gor]
  expect tiebreaks(["ani", "bab", "gor"], season) == [:scored(1), :scored(0.5), :scored(1.5)]
}

test "it's unused unless all of the tied pupils met over the board" {
  expect tiebreaks(["ani"], [ani_beats_bab]) == [:unused]
  expect tiebreaks(["ani", "bab"], ["ani forfeit_win bab, bab forfeit_loss ani"])
    == [:unused, :unused]
  expect tiebreaks(["ani", "bab", "gor"], [ani_beats_bab, gor_beats_ani], each(false, true))
    == [:unused, :unused, :unused]
}

test "it's unresolved while a meeting is, or while someone could still join the tie" {
  expect tiebreaks(["ani", "bab"], [ani_beats_bab, "ani win bab, bab win ani"])
    == [:unresolved, :unresolved]
  expect tiebreaks(["ani", "bab"], [ani_beats_bab], could_grow: true) == [:unresolved, :unresolved]
}
