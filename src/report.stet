// Words the comparison: a row for each server, then notes, then the totals.
import unicode { Align }
import ./archive { Archive, Record }
import ./assessment { Assessment, Finding, Summary }
import ./ranges { Limit, Range, ticks_per_second }
import ./votes { Dissenter, View }

table Column  | heading: Str    | align: Align {
  server      | "Server"        | :left
  old_average | "Old average"   | :right
  old_verdict | "Old"           | :left
  agreed      | "Agreed offset" | :right
  inside      | "In"            | :right
  outside     | "Out"           | :right
  monitors    | "Of"            | :right
  new_verdict | "New"           | :left
  finding     | "Finding"       | :left
}

pub fn report(saved: Archive, limit: Limit) -> Text {
  if saved.by_server.is_empty() { return "There are no exchanges.\n" }

  var rows: List<List<Text>> = [Column.all.map(column => copy column.heading)]
  var notes = "", findings = List<Finding>()
  for server in saved.by_server.keys().sorted() {
    records = saved.by_server.get(server) else panic("a map has each of its keys")
    judged = assessment.assess(records, limit)
    summary = judged.summary()
    rows.push(Column.all.map(column => cell(column, server, summary)))
    for note in dissent_notes(judged) + exchange_notes(records) { notes.add("{server}: {note}\n") }
    findings.push(judged.finding)
  }

  heading = "Offsets are in ms, and up to {limit} either way is allowed.\n"
  grid = unicode.format_table(rows, Column.all.map(column => column.align))
  [heading, grid, notes, totals(findings)].filter(section => not section.is_empty()).join("\n")
}

fn cell(column: Column, server: Str, judged: Summary) -> Text {
  match column {
    :server => server
    :old_average => "{judged.previous.average_ms}"
    :old_verdict => if judged.previous.is_accepted { "accepted" } else { "rejected" }
    :agreed => range_text(judged.agreed)
    :inside => "{judged.inside}"
    :outside => "{judged.outside}"
    :monitors => "{judged.voters}"
    :new_verdict => judged.verdict.name
    :finding => judged.finding.label
  }
}

fn dissent_notes(judged: Assessment) -> List<Text> {
  judged.dissenters.sorted_by(named => named.view.monitor[..]).map(dissent_note)
}

fn dissent_note(named: Dissenter) -> Text {
  view = named.view
  match named.dissent {
    :overall => "{view.monitor} dissents, and {opinion(view)}"
    :at_times(first, count) => {
      when = "in {count} of {view.sightings.size} exchanges, first at line {first.line}"
      "{view.monitor} dissents at times, and places it {first.side.name} the limit {when}"
    }
  }
}

fn opinion(view: View) -> Text {
  // Such a range is only the gap between exchanges that are outside on opposite sides.
  if view.vote == :outside and view.holds(0) { return "finds it both too fast and too slow" }
  "places it at {range_text(view.range)}"
}

fn exchange_notes(records: [Record]) -> List<Text> {
  var notes = List<Text>()
  for record in records {
    which = "line {record.line}, from {record.monitor},"
    if record.exchange.measure() is :impossible(flaw) {
      notes.push("{which} is set aside: {flaw.message}")
    } else if record.exchange.straddles_rollover() {
      notes.push("{which} straddles the rollover")
    }
  }

  notes
}

fn totals(findings: [Finding]) -> Text {
  counts = Finding.all.map(kind => "{findings.count(each => each == kind)} {kind.label}")
  noun = if findings.size == 1 { "server" } else { "servers" }
  "{findings.size} {noun}: {counts.join(", ")}.\n"
}

type Milliseconds = Decimal(3)

// Rounds outward to microseconds, so that what's printed holds all of the exact range.
fn ends_in_micros(range: Range) -> (Int, Int) {
  claim result.0 * (1 << 32) <= range.low * 1_000_000 < (result.0 + 1) * (1 << 32)
  claim (result.1 - 1) * (1 << 32) < range.high * 1_000_000 <= result.1 * (1 << 32)

  low = (range.low * 1_000_000).floor_div(ticks_per_second)
  high = -(-range.high * 1_000_000).floor_div(ticks_per_second)
  (Int(low), Int(high))
}

fn range_text(known: Range?) -> Text {
  range = known else return "none"
  (low, high) = ends_in_micros(range)
  "{Milliseconds.units(low)} to {Milliseconds.units(high)}"
}
