import ./samples { asked_at, even_exchange, ordinary_day, seven_oclock }

fn number_at(sent: u64, length: Minutes) -> PeriodNumber {
  period_number(Exchange { ..even_exchange(0, 5), monitor_sent: sent }, length)
}

test "a period holds its start, but not its end" {
  expect number_at(0xeeeb_07ef_ffff_ffff, 60) == seven_oclock - 1
  expect number_at(0xeeeb_07f0_0000_0000, 60) == seven_oclock
  expect number_at(0xeeeb_15ff_ffff_ffff, 60) == seven_oclock
  expect number_at(0xeeeb_1600_0000_0000, 60) == seven_oclock + 1
}

test "periods run from 1968 to 2104, and straight across the rollover" {
  expect number_at(0x8000_0000_0000_0000, 1) == 35_791_394
  expect number_at(0xffff_ffff_ffff_ffff, 1) == 71_582_788
  expect number_at(0x0000_0000_0000_0000, 1) == 71_582_788
  expect number_at(0x0000_002c_0000_0000, 1) == 71_582_789
  expect number_at(0x7fff_ffff_ffff_ffff, 1) == 107_374_182
}

test "each period is judged on its own exchanges, out of all the server's monitors" {
  records = [
    asked_at(12, "cork", 900),
    asked_at(8, "oslo", 500),
    asked_at(7, "oslo", 0),
    asked_at(8, "lima", 500),
    asked_at(7, "lima", 0),
  ]
  timeline = judge(records, 100, 60)
  expect timeline.map(period => period.number - seven_oclock) == [0, 1, 5]
  expect timeline.map(period => period.summary.verdict) == [:right, :wrong, :undecided]
  expect timeline.map(period => period.summary.old_verdict.average_ms) == [0, 500, 900]
  expect timeline.all(period => period.summary.voters == 3)
}

test "a period lists the monitors that are present, and which of them dissent" {
  records = [
    asked_at(7, "oslo", 0),
    asked_at(7, "lima", 0),
    asked_at(7, "cork", 900),
    asked_at(8, "cork", 900),
  ]
  expect judge(records, 100, 60).flat_map(period => period.visits) == [
    Visit { monitor: "oslo", period: seven_oclock, dissents: false },
    Visit { monitor: "lima", period: seven_oclock, dissents: false },
    Visit { monitor: "cork", period: seven_oclock, dissents: true },
    Visit { monitor: "cork", period: seven_oclock + 1, dissents: false },
  ]
}

// README.md gives this among its limits.
test "while a sound monitor is absent, faulty ones can move the agreed range, but not the verdict" {
  records = [
    asked_at(7, "oslo", 0),
    asked_at(7, "lima", 0, delay_ms: 1000),
    asked_at(7, "cork", 900),
    asked_at(7, "pune", 900),
    asked_at(8, "riga", 0),
  ]
  period = judge(records, 100, 60)[0]
  expect period.summary.verdict == :undecided
  expect period.summary.agreed is some(span) and not span.holds(0)
  expect period.visits.filter(visit => visit.dissents).map(visit => visit.monitor) == ["oslo"]
}
