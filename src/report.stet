// Words the comparison: each server's rows, then notes, then the totals.
import unicode { Align }
import ./archive { Archive }
import ./assessment { Finding, Summary }
import ./history { Standing }
import ./periods { Minutes }
import ./ranges { Limit }
import ./report/formats { range_text, time_text }
import ./report/notes { Note, dissent_notes, exchange_notes, move_notes, period_notes }

table Column  | heading: Str    | align: Align {
  old_average | "Old average"   | :right
  old_verdict | "Old"           | :left
  agreed      | "Agreed offset" | :right
  inside      | "In"            | :right
  outside     | "Out"           | :right
  monitors    | "Of"            | :right
  new_verdict | "New"           | :left
  finding     | "Finding"       | :left
}

// With no length, the whole file is judged as one period.
pub fn report(
  saved: Archive,
  limit: Limit,
  length: Minutes? = none,
  hide_confirmed: Bool = false,
) -> Text {
  var text = comparison(saved, limit, length, hide_confirmed)
  if saved.comments_ending_in_four_timestamps.first() is some(line) {
    which = "{saved.comments_ending_in_four_timestamps.size}, first at line {line}"
    text.add("Comments that end in four timestamps are skipped: {which}.\n")
  }

  text
}

fn comparison(saved: Archive, limit: Limit, length: Minutes?, hide_confirmed: Bool) -> Text {
  if saved.by_server.is_empty() { return "There are no exchanges.\n" }

  var heading = "Offsets are in ms, and up to {limit} either way is allowed.\n"
  minutes = length else return whole_file(saved, limit, hide_confirmed).text(heading)
  heading.add("Each period lasts {minutes} min, and times are UTC.\n")
  by_period(saved, limit, minutes, hide_confirmed).text(heading)
}

// All that there is to say of one server. It has a finding for each period that was judged.
type Entry { server: Text, rows: List<List<Text>>, notes: List<Note>, findings: List<Finding> }

// All that follows the report's heading. The first row has the columns' headings.
type Body {
  hide_confirmed: Bool,
  rows: List<List<Text>>,
  alignments: List<Align>,
  notes: Text = "",
  findings: List<Finding> = [],
  totals: Text = "",
  hidden_servers: Int = 0,
}

// The leading columns say what each row is about.
fn Body.new(leading: [Str], hide_confirmed: Bool) -> Body {
  Body {
    hide_confirmed,
    rows: [leading.map(name => copy name) + Column.all.map(column => copy column.heading)],
    alignments: leading.map(_ => Align.left) + Column.all.map(column => column.align),
  }
}

spec fn note_lines(server: Text, notes: [Note]) -> [u8] {
  notes.flat_map(note => server.bytes + ": ".bytes + note.text.bytes + "\n".bytes)
}

fn Body.add(edit self, take entry: Entry) {
  // The totals count every finding, whether or not its server is hidden.
  claim @findings == old @findings + entry.findings

  // A server is shown whole, or else it's counted, and loses only its rows and two kinds of note.
  claim if not @hide_confirmed or entry.findings.any(finding => finding != :confirmed) {
    @rows == old @rows + entry.rows
      and @notes.bytes == old @notes.bytes + note_lines(entry.server, entry.notes)
      and @hidden_servers == old @hidden_servers
  } else {
    kept = entry.notes.filter(note => note.topic is not (:moving | :straddling))
    @rows == old @rows
      and @notes.bytes == old @notes.bytes + note_lines(entry.server, kept)
      and @hidden_servers == old @hidden_servers + 1
  }

  @findings.extend(entry.findings)
  if @hide_confirmed and entry.findings.all(finding => finding == :confirmed) {
    @hidden_servers += 1
    entry.notes.retain(note => note.topic.outlasts_row)
  } else {
    @rows.append(entry.rows)
  }

  for note in entry.notes { @notes.add("{entry.server}: {note.text}\n") }
}

// Taking the body apart frees its rows before the sections are joined.
fn Body.text(take self, heading: Str) -> Text {
  last_lines = if @hide_confirmed { @totals + hidden_line(@hidden_servers) } else { copy @totals }
  Body { rows, alignments, notes, .. } = take self
  grid = if rows.size > 1 { unicode.format_table(rows, alignments) } else { "" }
  sections: [Str; 4] = [heading, grid, notes, last_lines]
  sections.filter(section => not section.is_empty()).join("\n")
}

fn whole_file(saved: Archive, limit: Limit, hide_confirmed: Bool) -> Body {
  // Every majority is of all the server's monitors.
  claim before assessment.assess(given, _, voters) { voters == assessment.monitors(given).size }

  var body = Body(["Server"], hide_confirmed)
  for server in saved.by_server.keys().sorted() {
    records = saved.by_server.get(server) else panic("a map has each of its keys")
    assessed = assessment.assess(records, limit, assessment.count_monitors(records))
    body.add(Entry {
      server,
      rows: [cells([server], assessed.summary)],
      notes: move_notes(assessed) + dissent_notes(assessed) + exchange_notes(records),
      findings: [assessed.summary.finding],
    })
  }

  body.totals = totals(body.findings, "server")
  body
}

fn by_period(saved: Archive, limit: Limit, length: Minutes, hide_confirmed: Bool) -> Body {
  var body = Body(["Server", "From", "To"], hide_confirmed), standings = List<Standing>()
  for server in saved.by_server.keys().sorted() {
    records = saved.by_server.get(server) else panic("a map has each of its keys")
    timeline = periods.judge(records, limit, length)
    body.add(Entry {
      server,
      rows: history.rows(timeline).map(row => {
        from = time_text(row.first * length)
        to = time_text((row.last + 1) * length)
        cells([server, from, to], row.summary)
      }),
      notes: period_notes(history.period_dissenters(timeline), length) + exchange_notes(records),
      findings: timeline.map(period => period.summary.finding),
    })

    standings.push(history.standing(timeline))
  }

  body.totals = standing_totals(standings) + totals(body.findings, "period")
  body
}

fn cells(take leading: List<Text>, summary: Summary) -> List<Text> {
  leading + Column.all.map(column => cell(column, summary))
}

fn cell(column: Column, summary: Summary) -> Text {
  match column {
    :old_average => "{summary.old_verdict.average_ms}"
    :old_verdict => if summary.old_verdict.is_accepted { "accepted" } else { "rejected" }
    :agreed => range_text(summary.agreed)
    :inside => "{summary.inside}"
    :outside => "{summary.outside}"
    :monitors => "{summary.voters}"
    :new_verdict => summary.verdict.name
    :finding => summary.finding.label
  }
}

fn totals(findings: [Finding], noun: Str) -> Text {
  counts = Finding.all.map(kind => "{findings.count(each => each == kind)} {kind.label}")
  totals_line(findings.size, noun, counts)
}

fn standing_totals(standings: [Standing]) -> Text {
  counts = Standing.all.map(kind => "{standings.count(each => each == kind)} {kind.label}")
  totals_line(standings.size, "server", counts)
}

fn totals_line(total: Int, noun: Str, counts: [Text]) -> Text {
  "{total} {noun}{if total == 1 { "" } else { "s" }}: {counts.join(", ")}.\n"
}

fn hidden_line(count: Int) -> Text {
  servers = if count == 1 { "server is" } else { "servers are" }
  "{count} confirmed {servers} left out of the table.\n"
}
