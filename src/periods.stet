// Splits a server's exchanges into periods, and judges each period by itself.
import ./archive { Record }
import ./assessment { Assessment, Summary, monitors }
import ./exchanges { Exchange }
import ./ranges { Limit, Offset }
import ./votes { Verdict }

// How long each period lasts. The most is 31 days.
pub type Minutes = Int where 1 <= it <= 44_640

// Periods are numbered from 0, which starts in 1900. This is ample for every minute up to 2104.
pub type PeriodNumber = Int where 0 <= it <= 1 << 27

// A monitor had an exchange in a period, even if that was set aside.
pub data Visit { monitor: Text, period: PeriodNumber, dissents: Bool }

pub data Period { number: PeriodNumber, summary: Summary, visits: List<Visit> }

// The whole seconds since 1900 that the counter shows, if they're from 2^31 to 2^31 + 2^32.
spec fn second_sent(exchange: Exchange) -> Int {
  (1 << 31) + (Int(exchange.monitor_sent / (1 << 32)) - (1 << 31)).floor_mod(1 << 32)
}

// The period of the exchange's first timestamp, which is read as a time from 1968 to 2104.
pub fn period_number(exchange: Exchange, length: Minutes) -> PeriodNumber {
  claim result * (60 * length) <= second_sent(exchange) < (result + 1) * (60 * length)

  counter = Int(exchange.monitor_sent >> 32)
  seconds = if counter < 0x8000_0000 { counter + (1 << 32) } else { counter }
  seconds / (60 * length)
}

pub spec fn records_in(number: PeriodNumber, records: [Record], length: Minutes) -> [Record] {
  records.filter(record => period_number(record.exchange, length) == number)
}

// The verdict is what a majority of `voters` show in these exchanges.
pub spec fn is_shown(verdict: Verdict, own: [Record], voters: Size, limit: Limit) -> Bool {
  (verdict == :wrong) == assessment.most_show(own, voters, limit, :outside)
    and (verdict == :right) == assessment.most_show(own, voters, limit, :inside)
    and (verdict != :wrong or assessment.most_ever_saw(own, voters, limit, :outside))
    and (verdict != :right or assessment.most_ever_saw(own, voters, limit, :inside))
}

pub spec fn Period.names(self, monitor: Text) -> Bool {
  @visits.any(visit => visit.monitor == monitor and visit.dissents)
}

// While most of the server's monitors are sound in a period, the others can do no harm in it.
spec fn Period.sides_with_the_sound(self, own: [Record]) -> Bool {
  every truth: Offset {
    if assessment.most_are_sound(own, @summary.voters, truth) {
      (@summary.agreed is some(span) and span.low <= truth <= span.high)
        and every visit in @visits {
          not (visit.dissents and assessment.is_sound(own, visit.monitor, truth))
        }
    }
  }
}

// The period's verdict and visits come from these exchanges, and from no others.
pub spec fn Period.is_judged_on(self, own: [Record], limit: Limit) -> Bool {
  own.size > 0
    and is_shown(@summary.verdict, own, @summary.voters, limit)
    and is_permutation(@visits.map(visit => visit.monitor), monitors(own))
    and @visits.all(visit => visit.period == @number)
    and @sides_with_the_sound(own)
    and (every monitor: Text {
      if assessment.contradicts(own, monitor, limit, @summary.verdict) { @names(monitor) }
    })
}

pub spec fn are_in_order(timeline: [Period]) -> Bool {
  every i in 0..timeline.size {
    every j in 0..i { timeline[j].number < timeline[i].number }
  }
}

// No exchange is left out, and each period is judged on its own, out of all the server's monitors.
pub spec fn are_periods_of(
  timeline: [Period],
  records: [Record],
  limit: Limit,
  length: Minutes,
) -> Bool {
  are_in_order(timeline)
    and (every record in records {
      timeline.any(period => period.number == period_number(record.exchange, length))
    })
    and every period in timeline {
      period.is_judged_on(records_in(period.number, records, length), limit)
        and period.summary.voters == monitors(records).size
    }
}

// Returns a server's timeline: each period in which it has an exchange, judged, in order of time.
pub fn judge(records: [Record], limit: Limit, length: Minutes) -> List<Period> {
  claim are_periods_of(result, records, limit, length)

  // Each exchange is judged in exactly one period.
  claim every record in records {
    result.count(period => period.number == period_number(record.exchange, length)) == 1
  }

  voters = assessment.count_monitors(records)
  by_period = records.group_by(record => period_number(record.exchange, length))
  var timeline = List<Period>()
  numbers = by_period.keys().sorted()
  for at, number in numbers {
    invariant timeline.map(period => period.number) == numbers[..at]
    invariant every period in timeline {
      period.is_judged_on(records_in(period.number, records, length), limit)
        and period.summary.voters == voters
    }

    own = by_period.get(number) else panic("a map has each of its keys")
    prove identical(own, records_in(number, records, length))
    proof assessment.part_has_no_more_monitors(own, records)
    timeline.push(judge_period(number, own, voters, limit))
  }

  timeline
}

fn judge_period(number: PeriodNumber, own: [Record], voters: Size, limit: Limit) -> Period {
  require own.size > 0
  proved require monitors(own).size <= voters

  claim result.number == number and result.summary.voters == voters
  claim result.is_judged_on(own, limit)

  assessed = assessment.assess(own, limit, voters)
  period = Period { number, summary: assessed.summary, visits: visits(assessed, number) }
  prove every named in assessed.dissenters { assessed.views.has(named.view) }
  prove every named in assessed.dissenters {
    period.visits.map(visit => visit.monitor).has(named.view.monitor)
  }

  prove every named in assessed.dissenters { period.names(named.view.monitor) }
  period
}

fn visits(assessed: Assessment, period: PeriodNumber) -> List<Visit> {
  claim result.map(visit => visit.monitor) == assessed.views.map(view => view.monitor)
  claim every visit in result {
    visit.period == period
      and visit.dissents == assessed.dissenters.any(named => named.view.monitor == visit.monitor)
  }

  dissenters = Set.of(assessed.dissenters.map(named => named.view.monitor))
  assessed.views.map(view => {
    Visit { monitor: view.monitor, period, dissents: dissenters.has(view.monitor) }
  })
}
