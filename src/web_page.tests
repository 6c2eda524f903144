import ./samples { season_of }

test "provisional rows stand out, and names are escaped" {
  var roster = samples.roster()
  roster.pupils[0].name = "<script>"
  season = season_of([["ani bye", "ani bye, bab win gor"]], best_events: 1)
  page = render(reports.build(season, roster)).text()
  expect page.contains("<tr class='final'><td class='left'>1</td><td class='left'>&lt;script&gt;")
  expect page.contains("<tr class='provisional'><td class='left'>2-3*</td><td class='left'>Gor")
}
