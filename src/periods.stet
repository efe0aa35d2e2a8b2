// Splits a server's exchanges into periods, and judges each period by itself.
import ./archive { Record }
import ./assessment { Assessment, Summary }
import ./exchanges { Exchange }
import ./ranges { Limit }

// How long each period lasts. The most is 31 days.
pub type Minutes = Int where 1 <= it <= 44_640

// Periods are numbered from 0, which starts in 1900. This is ample for every minute up to 2104.
pub type Number = Int where 0 <= it <= 1 << 27

// A monitor had an exchange in a period, even if that was set aside.
pub data Visit { monitor: Text, period: Number, dissents: Bool }

pub data Period { number: Number, summary: Summary, visits: List<Visit> }

// The period of the exchange's first timestamp, which is read as a time from 1968 to 2104.
pub fn number_of(exchange: Exchange, length: Minutes) -> Number {
  counter = Int(exchange.monitor_sent >> 32)
  seconds = if counter < 0x8000_0000 { counter + (1 << 32) } else { counter }
  seconds / (60 * length)
}

// Judges each period in which a server has an exchange, in order of time.
pub fn judge(records: [Record], limit: Limit, length: Minutes) -> List<Period> {
  voters = assessment.count_monitors(records)
  by_period = records.group_by(record => number_of(record.exchange, length))
  var judged = List<Period>()
  for number in by_period.keys().sorted() {
    own = by_period.get(number) else panic("a map has each of its keys")
    judged.push(judge_period(number, own, voters, limit))
  }

  judged
}

fn judge_period(number: Number, own: [Record], voters: Size, limit: Limit) -> Period {
  require own.size > 0

  judged = assessment.assess(own, limit, voters)
  Period { number, summary: judged.summary(), visits: visits(judged, number) }
}

fn visits(judged: Assessment, period: Number) -> List<Visit> {
  dissenters = Set.of(judged.dissenters.map(named => named.view.monitor))
  judged.views.map(view => {
    Visit { monitor: view.monitor, period, dissents: dissenters.has(view.monitor) }
  })
}
