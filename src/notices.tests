import ./samples { season_of }

fn items_for(sheets: List<Text>) -> List<Text> {
  gather(season_of([sheets], best_events: 1), samples.roster()).flat_map(notice => notice.items)
}

test "a finished season has no notices" {
  expect gather(season_of([["ani win bab, bab loss ani"]], 1), samples.roster()).is_empty()
}

test "each unresolved game is listed once, with both versions" {
  expect items_for(["bab win ani, ani win bab, ani win bab", "gor draw dav"]) == [
    "Cup 1, round 1: Ani (ani) reports a win against Babken (bab), but Babken (bab) reports a win against Ani (ani)",
    "Cup 1, round 2: Davit (dav) reports nothing, but Gor (gor) reports a draw against Davit (dav)",
  ]
}

test "a disputed bye is listed" {
  expect items_for(["ani bye, bab win ani, eva bye, eva half_bye"]) == [
    "Cup 1, round 1: Ani (ani) reports a bye, but Babken (bab) reports a win against Ani (ani)",
    "Cup 1, round 1: Eva (eva) reports a bye and also a half-point bye",
  ]
}

test "missing sheets and guests are listed" {
  expect items_for(["zara bye", "", "zara bye"])
    == ["Cup 1, round 2: scheduled for 2027-01-02", "zara"]
}

test "a third pupil's report is listed beside the agreed line that it contradicts" {
  expect items_for(["ani win bab, bab loss ani, gor win ani"]) == [
    "Cup 1, round 1: Ani (ani) reports a win against Babken (bab), but Gor (gor) reports a win against Ani (ani)",
  ]
}

test "a player's one other game is named, and several are counted, since each has its own item" {
  expect items_for(["eva win ani, eva draw bab"])[0]
    == "Cup 1, round 1: Ani (ani) reports nothing, but Eva (eva) reports a win against Ani (ani) and also a draw against Babken (bab)"
  expect items_for(["eva win ani, eva draw bab, eva loss dav, eva bye"]) == [
    "Cup 1, round 1: Ani (ani) reports nothing, but Eva (eva) reports a win against Ani (ani) and also a bye and also games against 2 other players",
    "Cup 1, round 1: Babken (bab) reports nothing, but Eva (eva) reports a draw against Babken (bab) and also a bye and also games against 2 other players",
    "Cup 1, round 1: Davit (dav) reports nothing, but Eva (eva) reports a loss against Davit (dav) and also a bye and also games against 2 other players",
  ]
}
