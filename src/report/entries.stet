// Has one server judged, and gathers all that the report can say of it.
import ../archive { Record }
import ../assessment { Finding }
import ../history { Standing }
import ../periods { Minutes }
import ../ranges { Limit }
import ./columns
import ./notes { Note, dissent_notes, exchange_notes, move_notes, period_notes }

pub data Entry {
  server: Text,
  rows: List<List<Text>>,
  notes: List<Note>,
  findings: List<Finding>,  // There's one for each period that was judged.
  standing: Standing?,      // A file that's judged whole has none.
}

pub fn whole_file(server: Str, records: [Record], limit: Limit) -> Entry {
  require records.size > 0

  // Every majority is of all the server's monitors.
  claim before assessment.assess(_, _, voters) { voters == assessment.monitors(records).size }

  assessed = assessment.assess(records, limit, assessment.count_monitors(records))
  Entry {
    server,
    rows: [columns.whole_file_cells(server, assessed.summary)],
    notes: move_notes(assessed) + dissent_notes(assessed) + exchange_notes(records),
    findings: [assessed.summary.finding],
    standing: none,
  }
}

pub fn by_period(server: Str, records: [Record], limit: Limit, length: Minutes) -> Entry {
  timeline = periods.judge(records, limit, length)
  Entry {
    server,
    rows: history.rows(timeline).map(row => columns.period_cells(server, row, length)),
    notes: period_notes(history.period_dissenters(timeline), length) + exchange_notes(records),
    findings: timeline.map(period => period.summary.finding),
    standing: history.standing(timeline),
  }
}
