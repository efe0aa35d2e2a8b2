// A slow, plain model of the whole command, from what happened on the network to the report. Its
// times never roll over, and it calls none of the program's code, so that they can't share a slip.
import random

// Both are in the order of their names.
pub type Server = alder | birch | cedar
pub type Monitor = cork | lima | oslo | pune | riga

// A time is a few steps of 31.25 ms, give or take a tick. So ranges often end on, or one tick from,
// each other's ends, the rollover and a limit of 125 ms.
pub type Steps = Int where 0 <= it <= 6
pub type Nudge = Int where -1 <= it <= 1
pub data Time { steps: Steps, nudge: Nudge }

// A minute on the clock. Number 0 is the first to start after the rollover, which it does 44 s
// later.
pub type Minute = Int where -4 <= it <= 3

// A time of minus one tick can make a trip impossible.
pub data Trip {
  server: Server,
  monitor: Monitor,
  follows_comment: Bool,
  before_rollover: Time?,  // With none, it starts as `minute` does, give or take `nudge`.
  minute: Minute = -4,
  nudge: Nudge = 0,
  is_slow: Bool,
  error: Time,
  outward: Time,
  held: Time,
  homeward: Time,
}

pub type Trips = List<Trip> where 1 <= it.size <= 30

// A file in which each monitor asks each server `rounds` times, in a random order. Generated Trips
// are too thin for a server to have several dissenters.
pub fn full_rounds(seed: u64, rounds: Size) -> List<Trip> {
  var rng = random.new(seed), trips = List<Trip>()
  for server in Server.all {
    usual = draw_time(edit rng, 6)
    for monitor in Monitor.all.repeat(rounds) {
      trips.push(Trip {
        server,
        monitor,
        follows_comment: false,
        before_rollover: none,
        is_slow: rng.below(4) == 0,
        error: if rng.below(4) == 0 { draw_time(edit rng, 6) } else { usual },
        outward: draw_time(edit rng, 2),
        held: Time { steps: 0, nudge: 1 },
        homeward: draw_time(edit rng, 2),
      })
    }
  }

  rng.shuffle(edit trips)
  trips
}

// A round in each minute, from which some servers and some of the trips are missing.
pub fn patchy_rounds(seed: u64) -> List<Trip> {
  var rng = random.new(seed), trips = List<Trip>()
  for minute in -4..=3 {
    missing = rng.below(9)
    for trip in full_rounds(u64(rng.below(1 << 32)), 1) {
      if Int(trip.server) == missing or rng.below(6) == 0 { continue }
      trips.push(Trip { ..trip, minute, nudge: if rng.below(8) == 0 { -1 } else { 0 } })
    }
  }

  rng.shuffle(edit trips)
  trips
}

fn draw_time(edit rng: random.Rng, most: Steps) -> Time {
  Time { steps: rng.below(most + 1), nudge: rng.below(3) - 1 }
}

const second = 1 << 32

fn Time.ticks(self) -> Int { @steps * (second / 32) + @nudge }

fn Trip.offset(self) -> Int {
  if @is_slow { -@error.ticks() } else { @error.ticks() }
}

// What the clocks read, in ticks since the rollover.
fn Trip.readings(self) -> [Int; 4] {
  start = @before_rollover.map(time => -time.ticks()) else ((44 + 60 * @minute) * second + @nudge)
  arrived = start + @outward.ticks()
  left = arrived + @held.ticks()
  [start, arrived + @offset(), left + @offset(), left + @homeward.ticks()]
}

fn counter_seconds(reading: Int) -> Int { reading.floor_div(second).floor_mod(1 << 32) }

pub fn file_lines(trips: [Trip]) -> List<Text> {
  var lines = List<Text>()
  for trip in trips {
    if trip.follows_comment { lines.append(["", "# a comment"]) }
    stamps = trip.readings().map(at => "{counter_seconds(at).hex(8)}.{at.floor_mod(second).hex(8)}")
    lines.push("{trip.server.name} {trip.monitor.name} {stamps.join(" ")}")
  }

  lines
}

fn old_average(trips: [Trip]) -> Int {
  total = trips.sum(trip => {
    ms = trip.readings()
      .map(at => counter_seconds(at) * 1000 + at.floor_mod(second) * 1000 / second)
    (ms[1] - ms[0] + ms[2] - ms[3]) / 2
  })

  total / trips.size
}

pub fn Trip.flaw(self) -> Str? {
  at = @readings()
  if at[3] < at[0] { return "the reply arrived before the request was sent" }
  if at[2] < at[1] { return "the server replied before it had the request" }
  if at[2] - at[1] <= at[3] - at[0] { return none }
  "the server held the request for longer than the round trip"
}

data Span { low: Int, high: Int }

fn monitor_span(trips: [Trip]) -> Span? {
  kept = trips.filter(trip => trip.flaw() is none)
  at_least = try kept.map(trip => trip.offset() - trip.homeward.ticks()).max()
  at_most = try kept.map(trip => trip.offset() + trip.outward.ticks()).min()
  Span { low: min(at_least, at_most), high: max(at_least, at_most) }
}

// Tries each offset that two Times can add up to.
fn agreed_span(spans: [Span?]) -> Span? {
  var popular = List<Int>()
  for steps in -12..=12 {
    for nudge in -2..=2 {
      offset = steps * (second / 32) + nudge
      backers = spans.count(span => span is some(own) and own.low <= offset <= own.high)
      if 2 * backers > spans.size { popular.push(offset) }
    }
  }

  Span { low: try popular.first(), high: try popular.last() }
}

fn is_inside(span: Span?, limit: Int) -> Bool {
  span is some(own) and max(own.low.abs(), own.high.abs()) * 1000 <= limit * second
}

fn is_outside(span: Span?, limit: Int) -> Bool {
  span is some(own) and max(own.low, -own.high) * 1000 > limit * second
}

fn votes_inside(trips: [Trip], limit: Int) -> Bool {
  trips.any(trip => is_inside(monitor_span([trip]), limit))
    and not trips.any(trip => is_outside(monitor_span([trip]), limit))
}

fn saw_only_both_extremes(trips: [Trip], limit: Int) -> Bool {
  spans = trips.filter_map(trip => monitor_span([trip]))
  far = spans.filter(span => is_outside(span, limit))
  0 < far.count(span => span.low > 0) < far.size and not spans.any(span => is_inside(span, limit))
}

fn votes_outside(trips: [Trip], limit: Int) -> Bool {
  is_outside(monitor_span(trips), limit) or saw_only_both_extremes(trips, limit)
}

fn ms_text(micros: Int) -> Text {
  "{if micros < 0 { "-" } else { "" }}{micros.abs() / 1000}.{(micros.abs() % 1000).zero_pad(3)}"
}

fn span_text(known: Span?) -> Text {
  span = known else return "none"
  low = (span.low * 1_000_000).floor_div(second)
  high = (span.high * 1_000_000).ceil_div(second)
  "{ms_text(low)} to {ms_text(high)}"
}

fn finding(was_accepted: Bool, verdict: Str) -> Text {
  was = if was_accepted { "accepted" } else { "rejected" }
  if verdict == "undecided" { return "{was} without proof" }
  if was_accepted == (verdict == "right") { "confirmed" } else { "wrongly {was}" }
}

pub fn line_number(file: [Trip], at: Size) -> Int {
  file[..at + 1].sum(trip => if trip.follows_comment { 3 } else { 1 })
}

// What's said of a monitor's exchanges that contradict the verdict, if any do.
fn contrary_text(
  file: [Trip],
  server: Server,
  monitor: Monitor,
  verdict: Str,
  limit: Int,
) -> Text? {
  var kept = 0, lines = List<Int>()
  for at, trip in file {
    if trip.server != server or trip.monitor != monitor { continue }
    span = monitor_span([trip]) else continue
    kept += 1
    if (verdict == "right" and is_outside(span, limit))
        or (verdict == "wrong" and is_inside(span, limit)) {
      lines.push(line_number(file, at))
    }
  }

  first = try lines.min()
  side = if verdict == "right" { "outside" } else { "inside" }
  "places it {side} the limit in {lines.size} of {kept} exchanges, first at line {first}"
}

data Cells {
  average: Int,
  was_accepted: Bool,
  agreed: Span?,
  inside: Int,
  outside: Int,
  of: Int,
  verdict: Text,
}

fn Cells.text(self) -> Text {
  old_cells = "{@average} {if @was_accepted { "accepted" } else { "rejected" }}"
  new_cells = "{span_text(@agreed)} {@inside} {@outside} {@of} {@verdict}"
  "{old_cells} {new_cells} {finding(@was_accepted, @verdict)}"
}

fn monitors_of(server: Server, file: [Trip]) -> List<Monitor> {
  Monitor.all.filter(monitor => file.any(trip => trip.server == server and trip.monitor == monitor))
}

// One server's cells, and its notes on dissenters. Some of the monitors may have made no trip.
fn judge_server(
  server: Server,
  monitors: [Monitor],
  file: [Trip],
  limit: Int,
) -> (Cells, List<Text>) {
  trips = file.filter(trip => trip.server == server)
  made = monitors.map(monitor => trips.filter(trip => trip.monitor == monitor))
  spans = made.map(own => monitor_span(own))
  inside = made.count(own => votes_inside(own, limit))
  outside = made.count(own => votes_outside(own, limit))
  is_right = 2 * inside > monitors.size
  is_wrong = 2 * outside > monitors.size
  verdict = if is_right { "right" } else if is_wrong { "wrong" } else { "undecided" }
  agreed = agreed_span(spans)

  var notes = List<Text>()
  for i, span in spans {
    own = span else continue
    misses = agreed is some(common) and max(own.low, common.low) > min(own.high, common.high)
    if misses
        or (is_right and votes_outside(made[i], limit))
        or (is_wrong and votes_inside(made[i], limit)) {
      var says = "places it at {span_text(own)}"
      if saw_only_both_extremes(made[i], limit) { says = "finds it both too fast and too slow" }
      notes.push("{server.name}: {monitors[i].name} dissents, and {says}")
    } else if contrary_text(file, server, monitors[i], verdict, limit) is some(says) {
      notes.push("{server.name}: {monitors[i].name} dissents at times, and {says}")
    }
  }

  average = old_average(trips)
  was_accepted = average.abs() <= limit
  (Cells { average, was_accepted, agreed, inside, outside, of: monitors.size, verdict }, notes)
}

// Tries each pair of one monitor's trips.
fn shows_move(trips: [Trip]) -> Bool {
  spans = trips.filter_map(trip => monitor_span([trip]))
  spans.any(one => spans.any(other => one.high < other.low))
}

fn move_notes(server: Server, file: [Trip]) -> List<Text> {
  monitors = monitors_of(server, file)
  showing = monitors.count(monitor => {
    shows_move(file.filter(trip => trip.server == server and trip.monitor == monitor))
  })

  if 2 * showing <= monitors.size { return [] }
  who = "{showing} of {monitors.size} monitors"
  ["{server.name}: its offset moved, as {who} show, so try --period-minutes"]
}

fn line_notes(server: Server, trips: [Trip]) -> List<Text> {
  var notes = List<Text>()
  for i, trip in trips {
    if trip.server != server { continue }
    which = "{server.name}: line {line_number(trips, i)}, from {trip.monitor.name},"
    if trip.flaw() is some(flaw) {
      notes.push("{which} is set aside: {flaw}")
    } else if trip.readings().has(0) {
      notes.push(
        "{which} has a timestamp of zero, which is read as the rollover but may mean unknown"
      )
    } else if 0 < trip.readings().count(at => at < 0) < 4 {
      notes.push("{which} straddles the rollover")
    }
  }

  notes
}

const finding_labels: List<Text> = [
  "wrongly accepted",
  "wrongly rejected",
  "accepted without proof",
  "rejected without proof",
  "confirmed",
]

fn totals(noun: Str, items: [Text], labels: [Text]) -> Text {
  counts = labels.map(label => "{items.count(item => item.ends_with(label))} {label}")
  "{items.size} {noun}{if items.size == 1 { "" } else { "s" }}: {counts.join(", ")}."
}

// The report's lines, with no padding in the table.
pub fn report_lines(trips: [Trip], limit: Int) -> List<Text> {
  var rows = List<Text>(), notes = List<Text>()
  for server in Server.all {
    if not trips.any(trip => trip.server == server) { continue }
    (cells, dissent) = judge_server(server, monitors_of(server, trips), trips, limit)
    rows.push("{server.name} {cells.text()}")
    notes.append(move_notes(server, trips) + dissent + line_notes(server, trips))
  }

  var lines: List<Text> = [
    "Offsets are in ms, and up to {limit} either way is allowed.",
    "",
    "Server Old average Old Agreed offset In Out Of New Finding",
  ]
  lines.append(rows + [""])
  if not notes.is_empty() { lines.append(notes + [""]) }
  lines + [totals("server", rows, finding_labels)]
}

// Times of day are in minutes, on 2036-02-07. The rollover is at 06:28:16.
const days_since_1900 = 49_710
const rollover_of_day = ((6 * 60 + 28) * 60 + 16) * second

fn time_text(minute: Int) -> Text {
  "2036-02-07 {(minute / 60).zero_pad(2)}:{(minute % 60).zero_pad(2)}"
}

data Period { from: Int, to: Int, trips: List<Trip>, cells: Cells, dissent: List<Text> }

// Tries each minute from 05:00 to 07:00, which is enough for periods of up to an hour.
fn periods_of(server: Server, file: [Trip], limit: Int, length: Int) -> List<Period> {
  var periods = List<Period>()
  for from in 300..420 {
    if (days_since_1900 * 1440 + from) % length != 0 { continue }
    to = from + length
    trips = file.filter(trip => trip.server == server).filter(trip => {
      from * 60 * second <= rollover_of_day + trip.readings()[0] < to * 60 * second
    })

    if trips.is_empty() { continue }
    (cells, dissent) = judge_server(server, monitors_of(server, file), trips, limit)
    periods.push(Period { from, to, trips, cells, dissent })
  }

  periods
}

fn row_text(server: Server, run: [Period]) -> Text {
  all = run.map(period => period.cells)
  spans = all.filter_map(cells => cells.agreed)
  var cells = Cells {
    ..all[0],
    average: all.sorted_by(each => -each.average.abs())[0].average,
    agreed: none,
    inside: all.map(each => each.inside).sorted()[0],
    outside: all.map(each => each.outside).sorted()[0],
  }

  if spans.size == run.size {
    ends = spans.flat_map(span => [span.low, span.high]).sorted()
    cells.agreed = Span { low: ends[0], high: ends[ends.size - 1] }
  }

  "{server.name} {time_text(run[0].from)} {time_text(run[run.size - 1].to)} {cells.text()}"
}

fn period_rows(server: Server, periods: [Period]) -> List<Text> {
  var rows = List<Text>(), start = 0
  for i, period in periods {
    if periods.get(i + 1) is some(next)
        and next.from == period.to
        and next.cells.was_accepted == period.cells.was_accepted
        and next.cells.verdict == period.cells.verdict {
      continue
    }

    rows.push(row_text(server, periods[start..i + 1]))
    start = i + 1
  }

  rows
}

fn period_note(server: Server, monitor: Monitor, periods: [Period]) -> Text? {
  who = "{server.name}: {monitor.name} dissents"
  against = periods.filter(period => period.dissent.any(note => note.starts_with(who)))
  present = periods.count(period => period.trips.any(trip => trip.monitor == monitor))
  first = try against.first()
  "{who} in {against.size} of {present} periods, first at {time_text(first.from)}"
}

fn standing(periods: [Period]) -> Text {
  verdicts = periods.map(period => period.cells.verdict).filter(verdict => verdict != "undecided")
  first = verdicts.first() else return "never decided"
  if verdicts.all(verdict => verdict == first) { "{first} when decided" } else { "both" }
}

// The report's lines, with periods of `length` minutes.
pub fn period_report_lines(trips: [Trip], limit: Int, length: Int) -> List<Text> {
  var rows = List<Text>(), notes = List<Text>(), standings = List<Text>(), findings = List<Text>()
  for server in Server.all {
    if not trips.any(trip => trip.server == server) { continue }
    periods = periods_of(server, trips, limit, length)
    rows.append(period_rows(server, periods))
    notes.append(Monitor.all.filter_map(monitor => period_note(server, monitor, periods)))
    notes.append(line_notes(server, trips))
    standings.push(standing(periods))
    findings.append(periods.map(period => period.cells.text()))
  }

  var lines: List<Text> = [
    "Offsets are in ms, and up to {limit} either way is allowed.",
    "Each period lasts {length} min, and times are UTC.",
    "",
    "Server From To Old average Old Agreed offset In Out Of New Finding",
  ]
  lines.append(rows + [""])
  if not notes.is_empty() { lines.append(notes + [""]) }
  lines + [
    totals("server", standings, [
      "right when decided", "wrong when decided", "both", "never decided",
    ]),
    totals("period", findings, finding_labels),
  ]
}

// What --hide-confirmed leaves of either kind of report. It only strikes out lines, and adds one.
pub fn without_confirmed(full: [Text]) -> List<Text> {
  var lines = copy full, hidden = 0
  for server in Server.all {
    rows = full.filter(line => line.starts_with("{server.name} "))
    if rows.is_empty() or rows.any(row => not row.ends_with(" confirmed")) { continue }
    notes = full.filter(line => line.starts_with("{server.name}: "))
    gone =
      notes.filter(note => note.ends_with(" straddles the rollover") or note.contains(" moved, "))
    lines.retain(line => not rows.has(line) and not gone.has(line))
    hidden += 1
  }

  headings = lines.find_where(line => line.starts_with("Server ")) else panic("no table")
  if lines[headings + 1] == "" { lines.remove_range(headings, headings + 2) }
  lines.dedup()  // If no note remains, the blank line after the notes goes too.
  if hidden == 1 {
    return lines + ["1 confirmed server is left out of the table."]
  }

  lines + ["{hidden} confirmed servers are left out of the table."]
}

pub fn unpadded_lines(report: Str) -> List<Text> {
  report.lines().map(line => line.words().list().join(" "))
}
