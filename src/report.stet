// Puts the report's parts in order. The modules in report/ make its table and its notes.
import ./archive { Archive }
import ./assessment { Finding }
import ./history { Standing }
import ./periods { Minutes }
import ./ranges { Limit }
import ./report/columns
import ./report/entries
import ./report/listing { Listing }

// With no length, the whole file is judged as one period.
pub fn report(saved: Archive, limit: Limit, length: Minutes?, hide_confirmed: Bool) -> Text {
  if saved.by_server.is_empty() { return "There are no exchanges.\n" + comments_line(saved) }

  listed = list_servers(saved, limit, length, hide_confirmed)
  Listing { rows, notes, findings, standings, hidden_servers, .. } = take listed
  paragraphs([
    heading(limit, length),
    columns.table_text(rows, length),
    notes,
    totals(findings, standings, length)
      + (if hide_confirmed { hidden_line(hidden_servers) } else { "" })
      + comments_line(saved),
  ])
}

fn list_servers(saved: Archive, limit: Limit, length: Minutes?, hide_confirmed: Bool) -> Listing {
  var listed = Listing { hide_confirmed }
  for server in saved.by_server.keys().sorted() {
    records = saved.by_server.get(server) else panic("a map has each of its keys")
    listed.add(match length {
      none => entries.whole_file(server, records, limit)
      some(minutes) => entries.by_period(server, records, limit, minutes)
    })
  }

  listed
}

// Puts a blank line between the parts that have anything in them.
fn paragraphs(parts: [Str]) -> Text { parts.filter(text => not text.is_empty()).join("\n") }

fn heading(limit: Limit, length: Minutes?) -> Text {
  allowed = "Offsets are in ms, and up to {limit} either way is allowed.\n"
  minutes = length else return allowed
  allowed + "Each period lasts {minutes} min, and times are UTC.\n"
}

fn totals(findings: [Finding], standings: [Standing], length: Minutes?) -> Text {
  if length is none {
    return totals_line("server", findings, Finding.all, kind => kind.label)
  }

  totals_line("server", standings, Standing.all, kind => kind.label)
    + totals_line("period", findings, Finding.all, kind => kind.label)
}

// Says how many items there are, and how many of each kind.
fn totals_line<T: Equal>(noun: Str, items: [T], kinds: [T], label: fn(T) -> Str) -> Text {
  counts = kinds.map(kind => "{items.count(item => item == kind)} {label(kind)}")
  "{items.size} {noun}{if items.size == 1 { "" } else { "s" }}: {counts.join(", ")}.\n"
}

fn hidden_line(count: Int) -> Text {
  servers = if count == 1 { "server is" } else { "servers are" }
  "{count} confirmed {servers} left out of the table.\n"
}

fn comments_line(saved: Archive) -> Text {
  lines = saved.comments_ending_in_four_timestamps
  first = lines.first() else return ""
  "Comments that end in four timestamps are skipped: {lines.size}, first at line {first}.\n"
}
