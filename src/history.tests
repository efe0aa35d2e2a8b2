import ./archive { Record }
import ./samples { asked_at, seven_oclock, ticks }

fn hourly(records: [Record]) -> List<Period> { periods.judge(records, 100, 60) }

// The periods of a lone monitor, given each exchange's hour and offset in milliseconds.
fn seen_alone(offsets: [(Int, Int)]) -> List<Period> {
  hourly(offsets.map(((hour, offset_ms)) => asked_at(hour, "oslo", offset_ms)))
}

// Each row's first and last hour.
fn hours_of_rows(offsets: [(Int, Int)]) -> List<(Int, Int)> {
  midnight = seven_oclock - 7
  rows(seen_alone(offsets)).map(row => (row.first - midnight, row.last - midnight))
}

test "a row ends at an empty period, or where either verdict changes" {
  expect hours_of_rows([(9, 0), (7, 20), (8, -20)]) == [(7, 9)]
  expect hours_of_rows([(7, 0), (9, 0), (10, 0)]) == [(7, 7), (9, 10)]
  expect hours_of_rows([(7, 0), (8, 99), (9, 101), (10, 200)]) == [(7, 7), (8, 8), (9, 9), (10, 10)]
}

test "a row has the earliest of its farthest averages, and spans its agreed ranges" {
  [row] = rows(seen_alone([(7, 300), (8, -500), (9, 500), (10, 200)])) else panic("not one row")
  expect row.summary.old_verdict.average_ms == -500
  expect row.summary.agreed == Range { low: ticks(-495_000) - ticks(10_000), high: ticks(505_000) }
}

test "a row has its least counts, and no agreed range if one of its periods has none" {
  apart = each(7..=9)
  var records = List<Record>()
  for hour in 7..=9 {
    for (monitor, offset_ms) in [("oslo", -50), ("lima", 50), ("cork", 200)] {
      records.push(asked_at(hour, monitor, if hour == apart { offset_ms } else { 0 }))
    }
  }

  [row] = rows(hourly(records)) else panic("not one row")
  expect row.summary.agreed is none and row.summary.inside == 2 and row.summary.outside == 0
}

test "a dissenter is listed once, and only the periods in which it's present count" {
  var records = List<Record>()
  for hour in 7..=11 {
    records.append([asked_at(hour, "oslo", 0), asked_at(hour, "lima", 0)])
  }

  for (hour, offset_ms) in [(11, 900), (9, 0), (9, 900), (8, 0)] {
    records.push(asked_at(hour, "cork", offset_ms))
  }

  expect period_dissenters(hourly(records))
    == [PeriodDissenter { monitor: "cork", dissenting: 2, present: 3, first: seven_oclock + 2 }]
}

test "undecided periods don't change a server's standing" {
  expect standing(seen_alone([(7, 99), (8, 0)])) == :only_right
  expect standing(seen_alone([(7, 99), (8, 900)])) == :only_wrong
  expect standing(seen_alone([(7, 900), (8, 99), (9, 0)])) == :both
  expect standing(seen_alone([(7, 99)])) == :never_decided
}
