import ./plain_text
import ./samples { season_of }

test "provisional rows stand out, and names are escaped" {
  var roster = samples.roster()
  roster.pupils[0].name = "<script>"
  season = season_of([["ani bye", "ani bye, bab win gor"]], best_events: 1)
  page = render(reports.build(season, roster)).text()
  expect page.contains("<tr class='final'><td class='left'>1</td><td class='left'>&lt;script&gt;")
  expect page.contains("<tr class='provisional'><td class='left'>2-3*</td><td class='left'>Gor")
}

fn without_tags(html: Str) -> Text {
  html.split('<').map(piece => piece.cut('>').1 else piece).join(" ").replace("&#39;", "'")
}

test "the page has every word of the printed standings, in the same order" {
  season =
    season_of([["ani bye, eva draw guest, guest draw eva", "bab win gor"], ["ani half_bye", ""]], 1)
  report = reports.build(season, samples.roster())
  page = render(report).text()
  shown = without_tags(page.cut_text("</style>").1 else panic("the page has no style"))
  expect shown.words().list() == plain_text.render(report).words().list()
}
