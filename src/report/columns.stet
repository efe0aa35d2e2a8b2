// The report's table. Its leading columns say what a row is about, and the rest show a Summary.
import unicode { Align }
import ../assessment { Summary }
import ../history { Row }
import ../periods { Minutes }
import ./formats { range_text, time_text }

table Column  | heading: Str    | align: Align {
  old_average | "Old average"   | :right
  old_verdict | "Old"           | :left
  agreed      | "Agreed offset" | :right
  inside      | "In"            | :right
  outside     | "Out"           | :right
  monitors    | "Of"            | :right
  new_verdict | "New"           | :left
  finding     | "Finding"       | :left
}

pub fn whole_file_cells(server: Str, summary: Summary) -> List<Text> { cells([server], summary) }

pub fn period_cells(server: Str, row: Row, length: Minutes) -> List<Text> {
  from = time_text(row.first * length)
  to = time_text((row.last + 1) * length)
  cells([server, from, to], row.summary)
}

// With no rows, there's no table. Taking the rows frees them before the report's parts are joined.
pub fn table_text(take rows: List<List<Text>>, length: Minutes?) -> Text {
  if rows.is_empty() { return "" }

  leading: List<Text> = if length is none { ["Server"] } else { ["Server", "From", "To"] }
  alignments = leading.map(_ => Align.left) + Column.all.map(column => column.align)
  rows.insert(0, leading + Column.all.map(column => copy column.heading))
  unicode.format_table(rows, alignments)
}

fn cells(take leading: List<Text>, summary: Summary) -> List<Text> {
  leading + Column.all.map(column => cell(column, summary))
}

fn cell(column: Column, summary: Summary) -> Text {
  match column {
    :old_average => "{summary.old_verdict.average_ms}"
    :old_verdict => if summary.old_verdict.is_accepted { "accepted" } else { "rejected" }
    :agreed => range_text(summary.agreed)
    :inside => "{summary.inside}"
    :outside => "{summary.outside}"
    :monitors => "{summary.voters}"
    :new_verdict => summary.verdict.name
    :finding => summary.finding.label
  }
}
