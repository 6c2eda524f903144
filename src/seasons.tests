import ./samples { day_of, season_of }

test "the last day played goes by dates and results, and not by the calendar's order" {
  var season = season_of([["ani bye"], ["ani bye", "ani bye", "ani absent", ""]], best_events: 1)
  season.events[1].rounds[1].is_complete = each(true, false)
  season.events.reverse()
  expect season.last_played() == day_of("2027-02-02")
}
