// Words the notes that follow the table.
import ../archive { Record }
import ../assessment { Assessment }
import ../history { PeriodDissenter }
import ../periods { Minutes }
import ../votes { Dissenter, View }
import ./formats { range_text, time_text }

// What a note is about, and whether it's printed even if its server is hidden.
pub table Topic | outlasts_row: Bool {
  moving        | false
  dissent       | true
  set_aside     | true
  zero          | true
  straddling    | false
}

pub data Note { topic: Topic, text: Text }

pub fn move_notes(assessed: Assessment) -> List<Note> {
  showing = assessed.monitors_showing_move else return []
  who = "{showing} of {assessed.summary.voters} monitors"
  [Note { topic: :moving, text: "its offset moved, as {who} show, so try --period-minutes" }]
}

pub fn dissent_notes(assessed: Assessment) -> List<Note> {
  assessed.dissenters
    .sorted_by(named => named.view.monitor[..])
    .map(named => Note { topic: :dissent, text: dissent_text(named) })
}

fn dissent_text(named: Dissenter) -> Text {
  view = named.view
  match named.dissent {
    :overall => "{view.monitor} dissents, and {opinion(view)}"
    :at_times(first, count) => {
      when = "in {count} of {view.sightings.size} exchanges, first at line {first.line}"
      "{view.monitor} dissents at times, and places it {first.side.name} the limit {when}"
    }
  }
}

fn opinion(view: View) -> Text {
  // Such a range is only the gap between exchanges that are outside on opposite sides.
  if view.vote == :outside and view.holds(0) { return "finds it both too fast and too slow" }
  "places it at {range_text(view.range)}"
}

pub fn period_notes(dissenters: [PeriodDissenter], length: Minutes) -> List<Note> {
  dissenters.sorted_by(named => named.monitor[..]).map(named => {
    first = time_text(named.first * length)
    when = "in {named.dissenting} of {named.present} periods, first at {first}"
    Note { topic: :dissent, text: "{named.monitor} dissents {when}" }
  })
}

pub fn exchange_notes(records: [Record]) -> List<Note> {
  // There's a note for each exchange that's set aside, of the kind that hiding keeps.
  claim result.count(note => note.topic == :set_aside)
    == records.count(record => record.exchange.measure() is :impossible(_))

  records.filter_map(exchange_note)
}

fn exchange_note(record: Record) -> Note? {
  claim (result?.topic == :set_aside) == (record.exchange.measure() is :impossible(_))
  claim (result?.topic == :zero)
    == (record.exchange.measure() is :possible(_) and record.exchange.has_zero())

  which = "line {record.line}, from {record.monitor},"
  if record.exchange.measure() is :impossible(flaw) {
    return Note { topic: :set_aside, text: "{which} is set aside: {flaw.message}" }
  }

  if record.exchange.has_zero() {
    doubt = "which is read as the rollover but may mean unknown"
    return Note { topic: :zero, text: "{which} has a timestamp of zero, {doubt}" }
  }

  if not record.exchange.straddles_rollover() { return none }
  Note { topic: :straddling, text: "{which} straddles the rollover" }
}
