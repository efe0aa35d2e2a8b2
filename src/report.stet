// Words the comparison: each server's rows, then notes, then the totals.
import time
import unicode { Align }
import ./archive { Archive, Record }
import ./assessment { Assessment, Finding, Summary }
import ./history { Standing }
import ./periods { Minutes }
import ./ranges { Limit, Range, ticks_per_second }
import ./votes { Dissenter, View }

table Column  | heading: Str    | align: Align {
  old_average | "Old average"   | :right
  old_verdict | "Old"           | :left
  agreed      | "Agreed offset" | :right
  inside      | "In"            | :right
  outside     | "Out"           | :right
  monitors    | "Of"            | :right
  new_verdict | "New"           | :left
  finding     | "Finding"       | :left
}

// With no length, the whole file is judged as one period.
pub fn report(
  saved: Archive,
  limit: Limit,
  length: Minutes? = none,
  hide_confirmed: Bool = false,
) -> Text {
  var text = comparison(saved, limit, length, hide_confirmed)
  if saved.comments_ending_in_four_timestamps.first() is some(line) {
    which = "{saved.comments_ending_in_four_timestamps.size}, first at line {line}"
    text.add("Comments that end in four timestamps are skipped: {which}.\n")
  }

  text
}

fn comparison(saved: Archive, limit: Limit, length: Minutes?, hide_confirmed: Bool) -> Text {
  if saved.by_server.is_empty() { return "There are no exchanges.\n" }

  var heading = "Offsets are in ms, and up to {limit} either way is allowed.\n"
  minutes = length else return whole_file(saved, limit, hide_confirmed).text(heading)
  heading.add("Each period lasts {minutes} min, and times are UTC.\n")
  by_period(saved, limit, minutes, hide_confirmed).text(heading)
}

// What a note is about, and whether it's printed even if its server is hidden.
table Topic  | outlasts_row: Bool {
  moving     | false
  dissent    | true
  set_aside  | true
  zero       | true
  straddling | false
}

data Note { topic: Topic, text: Text }

// All that there is to say of one server. It has a finding for each period that was judged.
type Entry { server: Text, rows: List<List<Text>>, notes: List<Note>, findings: List<Finding> }

// All that follows the report's heading. The first row has the columns' headings.
type Body {
  hide_confirmed: Bool,
  rows: List<List<Text>>,
  alignments: List<Align>,
  notes: Text = "",
  findings: List<Finding> = [],
  totals: Text = "",
  hidden_servers: Int = 0,
}

// The leading columns say what each row is about.
fn Body.new(leading: [Str], hide_confirmed: Bool) -> Body {
  Body {
    hide_confirmed,
    rows: [leading.map(name => copy name) + Column.all.map(column => copy column.heading)],
    alignments: leading.map(_ => Align.left) + Column.all.map(column => column.align),
  }
}

spec fn note_lines(server: Text, notes: [Note]) -> [u8] {
  notes.flat_map(note => server.bytes + ": ".bytes + note.text.bytes + "\n".bytes)
}

fn Body.add(edit self, take entry: Entry) {
  // The totals count every finding, whether or not its server is hidden.
  claim @findings == old @findings + entry.findings

  // A server is shown whole, or else it's counted, and loses only its rows and two kinds of note.
  claim if not @hide_confirmed or entry.findings.any(finding => finding != :confirmed) {
    @rows == old @rows + entry.rows
      and @notes.bytes == old @notes.bytes + note_lines(entry.server, entry.notes)
      and @hidden_servers == old @hidden_servers
  } else {
    kept = entry.notes.filter(note => note.topic is not (:moving | :straddling))
    @rows == old @rows
      and @notes.bytes == old @notes.bytes + note_lines(entry.server, kept)
      and @hidden_servers == old @hidden_servers + 1
  }

  @findings.extend(entry.findings)
  if @hide_confirmed and entry.findings.all(finding => finding == :confirmed) {
    @hidden_servers += 1
    entry.notes.retain(note => note.topic.outlasts_row)
  } else {
    @rows.append(entry.rows)
  }

  for note in entry.notes { @notes.add("{entry.server}: {note.text}\n") }
}

// Taking the body apart frees its rows before the sections are joined.
fn Body.text(take self, heading: Str) -> Text {
  last_lines = if @hide_confirmed { @totals + hidden_line(@hidden_servers) } else { copy @totals }
  Body { rows, alignments, notes, .. } = take self
  grid = if rows.size > 1 { unicode.format_table(rows, alignments) } else { "" }
  sections: [Str; 4] = [heading, grid, notes, last_lines]
  sections.filter(section => not section.is_empty()).join("\n")
}

fn whole_file(saved: Archive, limit: Limit, hide_confirmed: Bool) -> Body {
  // Every majority is of all the server's monitors.
  claim before assessment.assess(given, _, voters) { voters == assessment.monitors(given).size }

  var body = Body(["Server"], hide_confirmed)
  for server in saved.by_server.keys().sorted() {
    records = saved.by_server.get(server) else panic("a map has each of its keys")
    assessed = assessment.assess(records, limit, assessment.count_monitors(records))
    body.add(Entry {
      server,
      rows: [cells([server], assessed.summary)],
      notes: move_notes(assessed) + dissent_notes(assessed) + exchange_notes(records),
      findings: [assessed.summary.finding],
    })
  }

  body.totals = totals(body.findings, "server")
  body
}

fn by_period(saved: Archive, limit: Limit, length: Minutes, hide_confirmed: Bool) -> Body {
  var body = Body(["Server", "From", "To"], hide_confirmed), standings = List<Standing>()
  for server in saved.by_server.keys().sorted() {
    records = saved.by_server.get(server) else panic("a map has each of its keys")
    timeline = periods.judge(records, limit, length)
    body.add(Entry {
      server,
      rows: history.rows(timeline).map(row => {
        from = time_text(row.first * length)
        to = time_text((row.last + 1) * length)
        cells([server, from, to], row.summary)
      }),
      notes: period_notes(history.period_dissenters(timeline), length) + exchange_notes(records),
      findings: timeline.map(period => period.summary.finding),
    })

    standings.push(history.standing(timeline))
  }

  body.totals = standing_totals(standings) + totals(body.findings, "period")
  body
}

fn cells(take leading: List<Text>, summary: Summary) -> List<Text> {
  leading + Column.all.map(column => cell(column, summary))
}

fn cell(column: Column, summary: Summary) -> Text {
  match column {
    :old_average => "{summary.old_verdict.average_ms}"
    :old_verdict => if summary.old_verdict.is_accepted { "accepted" } else { "rejected" }
    :agreed => range_text(summary.agreed)
    :inside => "{summary.inside}"
    :outside => "{summary.outside}"
    :monitors => "{summary.voters}"
    :new_verdict => summary.verdict.name
    :finding => summary.finding.label
  }
}

fn move_notes(assessed: Assessment) -> List<Note> {
  showing = assessed.monitors_showing_move else return []
  who = "{showing} of {assessed.summary.voters} monitors"
  [Note { topic: :moving, text: "its offset moved, as {who} show, so try --period-minutes" }]
}

fn dissent_notes(assessed: Assessment) -> List<Note> {
  assessed.dissenters
    .sorted_by(named => named.view.monitor[..])
    .map(named => Note { topic: :dissent, text: dissent_text(named) })
}

fn dissent_text(named: Dissenter) -> Text {
  view = named.view
  match named.dissent {
    :overall => "{view.monitor} dissents, and {opinion(view)}"
    :at_times(first, count) => {
      when = "in {count} of {view.sightings.size} exchanges, first at line {first.line}"
      "{view.monitor} dissents at times, and places it {first.side.name} the limit {when}"
    }
  }
}

fn opinion(view: View) -> Text {
  // Such a range is only the gap between exchanges that are outside on opposite sides.
  if view.vote == :outside and view.holds(0) { return "finds it both too fast and too slow" }
  "places it at {range_text(view.range)}"
}

fn period_notes(dissenters: [history.PeriodDissenter], length: Minutes) -> List<Note> {
  dissenters.sorted_by(named => named.monitor[..]).map(named => {
    first = time_text(named.first * length)
    when = "in {named.dissenting} of {named.present} periods, first at {first}"
    Note { topic: :dissent, text: "{named.monitor} dissents {when}" }
  })
}

fn exchange_notes(records: [Record]) -> List<Note> {
  // There's a note for each exchange that's set aside, of the kind that hiding keeps.
  claim result.count(note => note.topic == :set_aside)
    == records.count(record => record.exchange.measure() is :impossible(_))

  records.filter_map(exchange_note)
}

fn exchange_note(record: Record) -> Note? {
  claim (result?.topic == :set_aside) == (record.exchange.measure() is :impossible(_))
  claim (result?.topic == :zero)
    == (record.exchange.measure() is :possible(_) and record.exchange.has_zero())

  which = "line {record.line}, from {record.monitor},"
  if record.exchange.measure() is :impossible(flaw) {
    return Note { topic: :set_aside, text: "{which} is set aside: {flaw.message}" }
  }

  if record.exchange.has_zero() {
    doubt = "which is read as the rollover but may mean unknown"
    return Note { topic: :zero, text: "{which} has a timestamp of zero, {doubt}" }
  }

  if not record.exchange.straddles_rollover() { return none }
  Note { topic: :straddling, text: "{which} straddles the rollover" }
}

fn totals(findings: [Finding], noun: Str) -> Text {
  counts = Finding.all.map(kind => "{findings.count(each => each == kind)} {kind.label}")
  totals_line(findings.size, noun, counts)
}

fn standing_totals(standings: [Standing]) -> Text {
  counts = Standing.all.map(kind => "{standings.count(each => each == kind)} {kind.label}")
  totals_line(standings.size, "server", counts)
}

fn totals_line(total: Int, noun: Str, counts: [Text]) -> Text {
  "{total} {noun}{if total == 1 { "" } else { "s" }}: {counts.join(", ")}.\n"
}

fn hidden_line(count: Int) -> Text {
  servers = if count == 1 { "server is" } else { "servers are" }
  "{count} confirmed {servers} left out of the table.\n"
}

const seconds_from_1900_to_1970 = 2_208_988_800

// Writes a number of minutes since 1900 as a time such as 2027-01-08 07:00.
fn time_text(minutes: Size) -> Text {
  moment = Moment.checked_from_seconds(minutes * 60 - seconds_from_1900_to_1970)
    else panic("no period ends after 2104")
  clock = time.time_of_day(moment)
  "{time.date(moment)} {clock.hour.zero_pad(2)}:{clock.minute.zero_pad(2)}"
}

type Milliseconds = Decimal(3)

// Rounds outward to microseconds, so that what's printed holds all of the exact range.
fn ends_in_micros(range: Range) -> (Int, Int) {
  claim result.0 * (1 << 32) <= range.low * 1_000_000 < (result.0 + 1) * (1 << 32)
  claim (result.1 - 1) * (1 << 32) < range.high * 1_000_000 <= result.1 * (1 << 32)

  low = (range.low * 1_000_000).floor_div(ticks_per_second)
  high = -(-range.high * 1_000_000).floor_div(ticks_per_second)
  (Int(low), Int(high))
}

fn range_text(known: Range?) -> Text {
  range = known else return "none"
  (low, high) = ends_in_micros(range)
  "{Milliseconds.units(low)} to {Milliseconds.units(high)}"
}
