// Lays a report out as a page that needs no other files.
import markup
import ./notices { Notice }
import ./reports { Column, Report, Row, Table }

const style: Html = embed "style.html"

fn heading_cell(column: Column) -> Html { "<th class='{column.align.name}'>{column.heading}</th>" }

fn table_row(row: Row, columns: [Column]) -> Html {
  var cells = List<Html>()
  for at, cell in row.cells {
    cells.push("<td class='{columns[at].align.name}'>{cell}</td>")
  }

  status = if row.is_provisional { "provisional" } else { "final" }
  "<tr class='{status}'>{cells}</tr>\n"
}

fn table_section(ranking: Table) -> Html {
  headings = ranking.columns.map(heading_cell)
  rows = ranking.rows.map(row => table_row(row, ranking.columns))
  "<section><h2>{ranking.title}</h2><table>\n<tr>{headings}</tr>\n{rows}</table></section>\n"
}

fn notice_section(notice: Notice) -> Html {
  var items = List<Html>()
  for item in notice.items { items.push("<li>{item}</li>\n") }
  "<section><h2>{notice.title}</h2><ul>\n{items}</ul></section>\n"
}

pub fn render(report: Report) -> Html {
  """
    <!doctype html>
    <meta charset="utf-8">
    <meta name="viewport" content="width=device-width, initial-scale=1">
    <title>{report.title}</title>
    {style}
    <h1>{report.title}</h1>
    <p>{report.summary}</p>
    {report.tables.map(table_section)}{report.notices.map(notice_section)}
    """
}
