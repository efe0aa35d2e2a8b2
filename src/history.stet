// Sums up one server's timeline: its rows, its dissenters and where it counts in the totals.
import ./archive { Record }
import ./assessment { Summary }
import ./legacy { OldVerdict }
import ./periods { Minutes, PeriodNumber, Period, Visit, records_in }
import ./ranges { Limit, Range }

// Consecutive periods with the same old and new verdicts. Both ends are included.
pub data Row { first: PeriodNumber, last: PeriodNumber, summary: Summary }

spec fn Row.holds(self, number: Int) -> Bool { @first <= number <= @last }

// A row has the verdicts of a period in it, and shows no more votes and no narrower a range.
spec fn speaks_for(row: Summary, period: Summary) -> Bool {
  row.verdict == period.verdict
    and row.old_verdict.is_accepted == period.old_verdict.is_accepted
    and row.inside <= period.inside
    and row.outside <= period.outside
    and is_no_narrower(row.agreed, period.agreed)
}

spec fn is_no_narrower(row: Range?, period: Range?) -> Bool {
  whole = row else return true
  period is some(own) and whole.low <= own.low and own.high <= whole.high
}

// Each period is in exactly one row, which speaks for it, and no row holds an empty period.
pub spec fn are_rows_of(made: [Row], timeline: [Period]) -> Bool {
  (every period in timeline { made.count(row => row.holds(period.number)) == 1 })
    and (every row in made {
      every period in timeline {
        if row.holds(period.number) { speaks_for(row.summary, period.summary) }
      }
    })
    and every row in made {
      row.first <= row.last and every number: PeriodNumber {
        if row.holds(number) { timeline.any(period => period.number == number) }
      }
    }
}

pub fn rows(timeline: [Period]) -> List<Row> {
  proved require periods.are_in_order(timeline)

  claim are_rows_of(result, timeline)

  var made = List<Row>()
  for at, period in timeline {
    invariant are_rows_of(made, timeline[..at])

    // No row holds this period yet.
    invariant every row in made { at > 0 and row.last <= timeline[at - 1].number }

    if edit made.last() is some(row) and row.is_continued_by(period) {
      row.last = period.number
      row.summary = merged(row.summary, period.summary)
    } else {
      made.push(Row { first: period.number, last: period.number, summary: period.summary })
    }
  }

  made
}

fn Row.is_continued_by(self, period: Period) -> Bool {
  period.number == @last + 1
    and period.summary.old_verdict.is_accepted == @summary.old_verdict.is_accepted
    and period.summary.verdict == @summary.verdict
}

fn merged(earlier: Summary, later: Summary) -> Summary {
  is_farther = distance(later.old_verdict) > distance(earlier.old_verdict)
  Summary {
    ..earlier,
    old_verdict: if is_farther { later.old_verdict } else { earlier.old_verdict },
    agreed: spanning(earlier.agreed, later.agreed),
    inside: min(earlier.inside, later.inside),
    outside: min(earlier.outside, later.outside),
  }
}

// How far the old average is from zero.
fn distance(old_verdict: OldVerdict) -> i128 {
  average = i128(old_verdict.average_ms)
  max(average, -average)
}

fn spanning(a: Range?, b: Range?) -> Range? {
  (one, other) = (try a, try b)
  Range { low: min(one.low, other.low), high: max(one.high, other.high) }
}

// A monitor dissents in `dissenting` of the `present` periods in which it has an exchange.
pub data PeriodDissenter { monitor: Text, dissenting: Size, present: Size, first: PeriodNumber }

// A monitor that dissents in any period is named once, and nobody else is.
pub spec fn are_period_dissenters_of(named: [PeriodDissenter], timeline: [Period]) -> Bool {
  every monitor: Text {
    named.count(each => each.monitor == monitor)
      == if timeline.any(period => period.names(monitor)) { 1 } else { 0 }
  }
}

pub fn period_dissenters(timeline: [Period]) -> List<PeriodDissenter> {
  proved require periods.are_in_order(timeline)  // A monitor's first dissent is then its earliest.

  claim are_period_dissenters_of(result, timeline)

  visits = timeline.flat_map(period => period.visits)
  by_monitor = visits.group_by(visit => visit.monitor)
  named = by_monitor.filter_map((monitor, own) => period_dissenter(monitor, own))
  prove every each in named {
    visits.any(visit => visit.monitor == each.monitor and visit.dissents)
  }

  prove every each in named { timeline.any(period => period.names(each.monitor)) }
  prove every visit in visits {
    if visit.dissents { named.any(each => each.monitor == visit.monitor) }
  }

  prove every period in timeline {
    every visit in period.visits { visits.has(visit) }
  }

  prove named.all_distinct(each => each.monitor)
  named
}

fn period_dissenter(monitor: Text, own: [Visit]) -> PeriodDissenter? {
  claim (result is not none) == own.any(visit => visit.dissents)
  claim if result is some(named) { named.monitor == monitor }

  contrary = own.filter(visit => visit.dissents)
  first = try contrary.first()
  PeriodDissenter { monitor, dissenting: contrary.size, present: own.size, first: first.period }
}

pub table Standing | label: Str {
  only_right       | "right when decided"
  only_wrong       | "wrong when decided"
  both             | "both"
  never_decided    | "never decided"
}

pub fn standing(timeline: [Period]) -> Standing {
  was_right = timeline.any(period => period.summary.verdict == :right)
  was_wrong = timeline.any(period => period.summary.verdict == :wrong)
  match (was_right, was_wrong) {
    (true, false) => :only_right
    (false, true) => :only_wrong
    (true, true) => :both
    (false, false) => :never_decided
  }
}

// A row is only wrong or right if, in every period that it spans, more than half of all the
// server's monitors vote that way, and made an exchange in that period that's wholly on that side.
pub proof fn verdict_holds_throughout(
  records: [Record],
  limit: Limit,
  length: Minutes,
  timeline: [Period],
  made: [Row],
  row: Row,
  number: PeriodNumber,
  voters: Size,
) {
  require periods.are_periods_of(timeline, records, limit, length), are_rows_of(made, timeline)
  require made.has(row), row.first <= number <= row.last
  require voters == assessment.monitors(records).size

  claim periods.is_shown(row.summary.verdict, records_in(number, records, length), voters, limit)
}

// A monitor with an exchange that wholly contradicts its period's verdict is named once.
pub proof fn contradiction_in_any_period_is_named(
  records: [Record],
  limit: Limit,
  length: Minutes,
  timeline: [Period],
  named: [PeriodDissenter],
  period: Period,
  monitor: Text,
) {
  require periods.are_periods_of(timeline, records, limit, length),
    are_period_dissenters_of(named, timeline)
  require timeline.has(period)
  require assessment.contradicts(
    records_in(period.number, records, length),
    monitor,
    limit,
    period.summary.verdict,
  )

  claim named.count(each => each.monitor == monitor) == 1
}
