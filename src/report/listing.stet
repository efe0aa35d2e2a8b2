// Collects the servers' entries, and hides the confirmed ones if it's asked to.
import ../assessment { Finding }
import ../history { Standing }
import ./entries { Entry }
import ./notes { Note }

pub data Listing {
  hide_confirmed: Bool,

  // These have only what's shown.
  rows: List<List<Text>> = [],
  notes: Text = "",

  // These are for the totals.
  findings: List<Finding> = [],
  standings: List<Standing> = [],
  hidden_servers: Int = 0,
}

pub fn Listing.add(edit self, take entry: Entry) {
  // The totals count every finding and standing, whether or not its server is hidden.
  claim @findings == old @findings + entry.findings
  claim @standings == old @standings + if entry.standing is some(own) { [own] } else { [] }

  // A server is shown whole, or else it's counted, and loses only its rows and two kinds of note.
  claim if not @hide_confirmed or entry.findings.any(finding => finding != :confirmed) {
    @rows == old @rows + entry.rows
      and @notes.bytes == old @notes.bytes + note_lines(entry.server, entry.notes)
      and @hidden_servers == old @hidden_servers
  } else {
    kept = entry.notes.filter(note => note.topic is not (:moving | :straddling))
    @rows == old @rows
      and @notes.bytes == old @notes.bytes + note_lines(entry.server, kept)
      and @hidden_servers == old @hidden_servers + 1
  }

  @findings.extend(entry.findings)
  if entry.standing is some(own) { @standings.push(own) }
  if @hide_confirmed and entry.findings.all(finding => finding == :confirmed) {
    @hidden_servers += 1
    entry.notes.retain(note => note.topic.outlasts_row)
  } else {
    @rows.append(entry.rows)
  }

  for note in entry.notes { @notes.add("{entry.server}: {note.text}\n") }
}

spec fn note_lines(server: Text, notes: [Note]) -> [u8] {
  notes.flat_map(note => server.bytes + ": ".bytes + note.text.bytes + "\n".bytes)
}
