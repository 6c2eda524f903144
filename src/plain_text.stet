// Lays a report out for a terminal. Names come from other servers, so no control character gets
// out.
import printf { replace_control_chars }
import unicode
import ./reports { Report, Table }

fn grid(ranking: Table) -> Text {
  headings = ranking.columns.map(column => column.heading)
  unicode.format_table(
    [headings] + ranking.rows.map(row => row.cells),
    ranking.columns.map(column => column.align),
  )
}

pub fn render(report: Report) -> Text {
  var text = "{replace_control_chars(report.title)}\n{report.summary}\n"
  for ranking in report.tables {
    text += "\n{replace_control_chars(ranking.title)}\n{grid(ranking)}"
  }

  for notice in report.notices {
    text += "\n{notice.title}\n"
    for item in notice.items { text += "  {replace_control_chars(item)}\n" }
  }

  text
}
