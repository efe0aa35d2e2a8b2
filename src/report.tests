import random
import ./model { Trip, Trips }
import ./stamps { spanning }

fn archive_of(lines: [Text]) -> Archive {
  var saved = Archive.new()
  for i, line in lines { saved.add_line(i + 1, line) }
  saved
}

fn report_on(lines: [Text]) -> Text { report(archive_of(lines), 100, none, hide_confirmed: false) }

test "a report with nothing to note has only the table and the totals" {
  expect report_on(["tick oslo {spanning("07:10", -31.25, 31.25)}"]) == """
    Offsets are in ms, and up to 100 either way is allowed.

    Server  Old average  Old           Agreed offset  In  Out  Of  New    Finding
    tick              0  accepted  -31.250 to 31.250   1    0   1  right  confirmed

    1 server: 0 wrongly accepted, 0 wrongly rejected, 0 accepted without proof, 0 rejected without proof, 1 confirmed.

    """
}

test "a dissenter that saw both sides isn't said to place the server between them" {
  expect report_on([
    "tick oslo {spanning("07:10", 0, 0)}",
    "tick lima {spanning("07:10", 0, 0)}",
    "tick pune {spanning("07:10", -1000, -1000)}",
    "tick pune {spanning("07:10", 1000, 1000)}",
  ]).contains("\ntick: pune dissents, and finds it both too fast and too slow\n")
}

test "the totals write every number in plain digits" {
  count = each(2, 999, 1000, 4000)
  expect totals(List.filled(count, Finding.confirmed), standings: [], length: none)
    == "{count} servers: 0 wrongly accepted, 0 wrongly rejected, 0 accepted without proof, 0 rejected without proof, {count} confirmed.\n"
  expect hidden_line(count) == "{count} confirmed servers are left out of the table.\n"
}

test "an empty archive says so" {
  expect report_on(["# nothing yet"]) == "There are no exchanges.\n"
}

test "the most extreme timestamps can be reported" {
  choices = ["00000000.00000000", "7fffffff.ffffffff", "80000000.00000000", "ffffffff.ffffffff"]
  line = "tick oslo {each(choices)} {each(choices)} {each(choices)} {each(choices)}"
  expect report_on([line]).contains("1 server: ")
}

test "a kept exchange is said to have a zero exactly if it has one, in any of the four places" {
  // In order of time, a second or a tick from the rollover. Only all 64 bits make a zero.
  choices = [
    "ffffffff.00000000",
    "ffffffff.ffffffff",
    "00000000.00000000",
    "00000000.00000001",
    "00000001.00000000",
  ]
  chosen = [each(choices), each(choices), each(choices), each(choices)]
  notes =
    report_on(["tick oslo {chosen.join(" ")}"]).lines().filter(line => line.starts_with("tick: "))
  is_kept = not notes.any(note => note.contains(" is set aside: "))
  expect notes.size <= 1
  expect notes.any(note => note.contains(" has a timestamp of zero, "))
    == (is_kept and chosen.has("00000000.00000000"))
}

fn expect_model_report(trips: [Trip]) {
  limit = each(0, 31, 100, 125)
  saved = archive_of(model.file_lines(trips))
  expected = model.report_lines(trips, limit)
  expect model.unpadded_lines(report(saved, limit, none, hide_confirmed: false)) == expected
  expect model.unpadded_lines(report(saved, limit, none, hide_confirmed: true))
    == model.without_confirmed(expected)
}

test "the rows, notes and totals of a mixed file match the model's" (trips: Trips) {
  expect_model_report(trips)
}

test "a mixed file in which every monitor asks every server matches the model" (seed: u64) {
  expect_model_report(model.full_rounds(seed, each(1, 3)))
}

test "a range that a negative delay moves off the true offset matches the model" {
  zero = model.Time { steps: 0, nudge: 0 }
  exact = Trip {
    server: :birch,
    monitor: :lima,
    follows_comment: false,
    before_rollover: none,
    is_slow: false,
    error: zero,
    outward: zero,
    held: zero,
    homeward: zero,
  }

  tick = model.Time { ..zero, nudge: 1 }
  expect_model_report([
    Trip { ..exact, outward: tick, homeward: model.Time { ..zero, nudge: -1 } },
    Trip { ..exact, is_slow: true, error: tick },
  ])
}

fn expect_model_periods(trips: [Trip]) {
  saved = archive_of(model.file_lines(trips))
  for (limit, length) in [(31, 1), (125, 1), (100, 2), (125, 3), (0, 7), (125, 60)] {
    expected = model.period_report_lines(trips, limit, length)
    expect model.unpadded_lines(report(saved, limit, length, hide_confirmed: false)) == expected
    expect model.unpadded_lines(report(saved, limit, length, hide_confirmed: true))
      == model.without_confirmed(expected)
  }
}

test "the periods of a mixed file match the model's" (trips: Trips) { expect_model_periods(trips) }

test "the periods of a file in which most monitors ask each minute match the model's" (seed: u64) {
  expect_model_periods(model.patchy_rounds(seed))
}

test "the longest periods can be reported at both ends of time" {
  saved = archive_of([
    "tick oslo{" 7fffffff.ffffffff".repeat(4)}",
    "tick oslo{" 80000000.00000000".repeat(4)}",
  ])
  text = report(saved, 100, 44_640, hide_confirmed: false)
  expect text.lines()[4].starts_with("tick    1967-12-27 00:00  1968-01-27 00:00 ")
  expect text.lines()[5].starts_with("tick    2104-02-16 00:00  2104-03-18 00:00 ")
}

test "whatever the options, each exchange that's set aside has a note of its own" (seed: u64) {
  trips = model.full_rounds(seed, 3)
  saved = archive_of(model.file_lines(trips))
  length: Minutes? = each(none, 1)
  lines = report(saved, 100, length, hide_confirmed: each(false, true)).lines()
  for i, trip in trips {
    which = "{trip.server.name}: line {model.line_number(trips, i)}, from {trip.monitor.name},"
    notes = lines.count(line => line.starts_with("{which} is set aside: "))
    expect notes == if trip.flaw() is none { 0 } else { 1 }
  }
}

table Word  | written: Str         | is_timestamp: Bool {
  lower     | "eeeb0a48.04000000"  | true
  upper     | "EEEB0A48.0400000F"  | true
  zero      | "00000000.00000000"  | true
  short     | "eeeb0a48.0400000"   | false
  not_hex   | "eeeb0a48.0400000g"  | false
  with_hash | "#eeeb0a48.04000000" | false
  name      | "oslo"               | false
}

const gaps: List<Text> = [" ", "\t", "\u{c}", " \t "]

// Most words are timestamps, so that a comment often ends in three, four or five.
fn draw_word(edit rng: random.Rng) -> Word {
  Word.all[rng.below(if rng.below(3) == 0 { Word.all.size } else { 3 })]
}

test "comments that end in four timestamps add a last line, and change nothing else" (seed: u64) {
  var rng = random.new(seed), counted = List<Int>()
  exchanges = if rng.below(4) == 0 { [] } else { model.file_lines(model.full_rounds(seed, 1)) }
  plain = archive_of(exchanges)
  var saved = archive_of(exchanges)
  for line in 100..100 + rng.below(8) {
    words = List.filled_by(rng.below(7), _ => draw_word(edit rng))
    spaced = words.map(word => gaps[rng.below(gaps.size)] + word.written).join("")
    saved.add_line(line, "#{spaced}{["", " ", "\r", "\r\t"][rng.below(4)]}")
    if words.last_items(4).count(word => word.is_timestamp) == 4 { counted.push(line) }
  }

  length: Minutes? = each(none, 1)
  hide_confirmed = each(false, true)
  last_line = counted.first().map(first => {
    "Comments that end in four timestamps are skipped: {counted.size}, first at line {first}.\n"
  })

  expect report(saved, 100, length, hide_confirmed)
    == report(plain, 100, length, hide_confirmed) + (last_line else "")
}
