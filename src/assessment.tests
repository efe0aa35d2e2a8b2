import ./exchanges { Exchange }
import ./samples { even_exchange, exchange_at, ordinary_day, rollover }

fn from(monitor: Str, exchange: Exchange) -> Record { Record { line: 1, monitor, exchange } }

fn assess_whole(records: [Record], limit: Limit = 100) -> Assessment {
  assess(records, limit, count_monitors(records))
}

fn finding_for(exchange: Exchange) -> Finding {
  assess_whole([from("oslo", exchange)]).summary.finding
}

test "each pair of verdicts has its finding" {
  expect finding_for(even_exchange(20, 5)) == :confirmed
  expect finding_for(even_exchange(200, 5)) == :confirmed
  expect finding_for(even_exchange(99, 5)) == :unproven_acceptance
  expect finding_for(even_exchange(101, 5)) == :unproven_rejection
  expect finding_for(exchange_at(ordinary_day, [0, 100_950, 100_950, 100])) == :wrongly_accepted
  expect finding_for(exchange_at(rollover, [-5000, 5000, 5000, 15_000])) == :wrongly_rejected
}

test "a busy monitor can't outvote two quiet ones" {
  records = List.filled(50, from("busy", even_exchange(900, 5)))
    + [from("oslo", even_exchange(0, 5)), from("lima", even_exchange(0, 5))]
  assessed = assess_whole(records)
  expect assessed.summary.finding == :wrongly_rejected
  expect assessed.dissenters.map(named => named.view.monitor) == ["busy"]
}

test "a few monitors can't condemn a server while the rest are absent" {
  records = [from("oslo", even_exchange(900, 5)), from("lima", even_exchange(900, 5))]
  expect assess(records, 100, voters: 3).summary.verdict == :wrong
  expect assess(records, 100, voters: 4).summary.verdict == :undecided
}

test "an impossible exchange sways only the old verdict" {
  impossible = exchange_at(ordinary_day, [0, 0, 9_000_000, 10_000])
  assessed = assess_whole([from("oslo", even_exchange(0, 5)), from("oslo", impossible)])
  expect assessed.summary.finding == :wrongly_rejected
  expect finding_for(impossible) == :unproven_rejection
}

// The verdict of a lone monitor whose exchanges have these ranges, in milliseconds.
fn lone_verdict(ends: [(Int, Int)]) -> Verdict {
  records = ends.map(((low, high)) => {
    from("oslo", exchange_at(ordinary_day, [0, high * 1000, high * 1000, (high - low) * 1000]))
  })

  assess_whole(records).summary.verdict
}

test "a clock that moved is judged by the exchanges that are sure of it" {
  expect lone_verdict([(-90, -80), (80, 90)]) == :right
  expect lone_verdict([(0, 10), (60, 300)]) == :right
  expect lone_verdict([(0, 10), (200, 210)]) == :undecided
  expect lone_verdict([(-150, 50), (200, 210)]) == :undecided
  expect lone_verdict([(-210, -200), (0, 10), (200, 210)]) == :undecided
  expect lone_verdict([(-210, -200), (200, 210)]) == :wrong
  expect lone_verdict([(-210, -200), (-900, 900), (200, 210)]) == :wrong
  expect lone_verdict([(50, 150), (200, 210)]) == :wrong
  expect lone_verdict([(-210, -200), (-150, -50)]) == :wrong
}

test "a clock that was outside at each exchange isn't said to be wrongly rejected" {
  // The first pair of ranges are apart, and the second pair overlap.
  exchanges = each(
    [even_exchange(-150, 125), even_exchange(450, 400)],
    [even_exchange(-110, 125), even_exchange(400, 400)],
  )
  records = exchanges.map(exchange => from("oslo", exchange))
  expect assess_whole(records).summary.finding == :unproven_rejection
}

fn swinging(monitor: Str) -> List<Record> {
  [from(monitor, even_exchange(400, 5)), from(monitor, even_exchange(-400, 5))]
}

test "a clock whose errors cancel in the old average was wrongly accepted" {
  expect assess_whole(swinging("oslo") + swinging("lima")).summary.finding == :wrongly_accepted
}

test "a monitor that's far out on both sides dissents" {
  records = [from("oslo", even_exchange(0, 5)), from("lima", even_exchange(0, 5))]
  expect assess_whole(records + swinging("pune")).dissenters.map(named => named.view.monitor)
    == ["pune"]
}

test "a move takes more than half of all the monitors, even those with no possible exchange" {
  steady = from("oslo", even_exchange(0, 5))
  mute = from("cork", exchange_at(ordinary_day, [0, 0, 9_000_000, 10_000]))
  expect assess_whole(swinging("lima") + swinging("pune") + [steady]).monitors_showing_move == 2
  expect assess_whole(swinging("lima") + swinging("pune") + [steady, mute]).monitors_showing_move
    is none
}

test "monitors that only differ from each other show no move" {
  records = [from("oslo", even_exchange(0, 5)), from("lima", even_exchange(900, 5))]
  expect assess_whole(records.repeat(2)).monitors_showing_move is none
}

test "a steady clock that's 68 years off is wrong, though its ranges fall at both ends" {
  records = [4000, 6000].map(outward => {
    exact = exchange_at(ordinary_day, [0, outward, outward, 10_000])
    at_server = exact.server_received +% (1 << 63)
    from("oslo", Exchange { ..exact, server_received: at_server, server_sent: at_server })
  })

  expect assess_whole(records).summary.verdict == :wrong
}

// The model works in whole seconds that never roll over, and tries each offset in turn.
type Monitor = oslo | lima | pune | cork
type Reading = Int where -4 <= it <= 4
type Wait = Int where -1 <= it <= 3
data Trip { monitor: Monitor, received: Reading, held: Wait, back: Wait, start: Reading }
type Trips = List<Trip> where 1 <= it.size <= 12

fn Trip.record(self) -> Record {
  micros = [0, @received * 1_000_000, (@received + @held) * 1_000_000, @back * 1_000_000]
  from(@monitor.name, exchange_at(rollover +% u64.wrap(@start * (1 << 32)), micros))
}

// Nothing may arrive before it was sent.
fn Trip.fits(self, offset: Int) -> Bool {
  @held >= 0 and 0 <= @received - offset and @received + @held - offset <= @back
}

fn offsets_between(low: Int, high: Int) -> List<Int> {
  List.filled_by(high - low + 1, i => low + i)
}

// The offsets that one monitor allows: the shortest run that touches each possible trip, or every
// such run if there's a tie.
fn model_view(trips: [Trip]) -> List<Int> {
  kept = trips.filter(trip => offsets_between(-9, 9).any(offset => trip.fits(offset)))
  var allowed = List<Int>()
  for width in 0..=18 {
    if kept.is_empty() or not allowed.is_empty() { break }
    for low in -9..=9 {
      run = offsets_between(low, low + width)
      if kept.all(trip => run.any(offset => trip.fits(offset))) { allowed.extend(run) }
    }
  }

  allowed
}

fn model_side(offsets: [Int], limit: Int) -> Placement {
  if offsets.is_empty() { return :unsure }
  if offsets.all(offset => offset.abs() <= limit) { return :inside }
  if offsets.all(offset => offset.abs() > limit) { :outside } else { :unsure }
}

// A monitor that's sure of a server must have a trip that's as sure. Trips that are outside in both
// directions make it sure, unless another is inside.
fn model_vote(trips: [Trip], limit: Int) -> Placement {
  alone = trips.map(trip => model_view([trip]))
  signs = alone.filter(view => model_side(view, limit) == :outside).map(view => view[0].sign())
  if signs.has(1) and signs.has(-1) and alone.all(view => model_side(view, limit) != :inside) {
    return :outside
  }

  side = model_side(model_view(trips), limit)
  if trips.any(trip => model_side(model_view([trip]), limit) == side) { side } else { :unsure }
}

test "matches a model that tries every offset" (trips: Trips) {
  limit = each(0..3)
  monitors = Monitor.all.filter(monitor => trips.any(trip => trip.monitor == monitor))
  views = monitors.map(monitor => model_view(trips.filter(trip => trip.monitor == monitor)))
  sides = monitors.map(monitor => model_vote(trips.filter(trip => trip.monitor == monitor), limit))
  inside = sides.map(side => side == :inside)
  outside = sides.map(side => side == :outside)
  is_right = 2 * inside.count(vote => vote) > monitors.size
  is_wrong = 2 * outside.count(vote => vote) > monitors.size
  popular = offsets_between(-9, 9)
    .filter(offset => 2 * views.count(view => view.has(offset)) > monitors.size)

  actual = assess_whole(trips.map(trip => trip.record()), limit * 1000)
  expect (actual.summary.verdict == :right, actual.summary.verdict == :wrong)
    == (is_right, is_wrong)
  expect actual.summary.agreed?.low == popular.first().map(offset => i128(offset) * (1 << 32))
  expect actual.summary.agreed?.high == popular.last().map(offset => i128(offset) * (1 << 32))
  for i, monitor in monitors {
    misses = views[i].size > 0
      and popular.size > 0
      and views[i].all(offset => offset < popular[0] or offset > popular[popular.size - 1])
    is_overall = misses or (is_right and outside[i]) or (is_wrong and inside[i])
    seen = trips
      .filter(trip => trip.monitor == monitor)
      .map(trip => model_side(model_view([trip]), limit))
    is_contrary = (is_right and seen.has(:outside)) or (is_wrong and seen.has(:inside))
    notes = actual.dissenters.filter(named => named.view.monitor == monitor.name)
    expect notes.size == if is_overall or is_contrary { 1 } else { 0 }
    expect notes.any(named => named.dissent == :overall) == is_overall
  }
}
