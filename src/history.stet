// Sums up one server's judged periods: its rows, its dissenters and where it counts in the totals.
import ./assessment { Summary }
import ./legacy { OldVerdict }
import ./periods { Number, Period }
import ./ranges { Range }

// Consecutive periods with the same old and new verdicts. Both ends are included.
pub data Row { first: Number, last: Number, summary: Summary }

// The periods have to be in order of time.
pub fn rows(judged: [Period]) -> List<Row> {
  var made = List<Row>()
  for period in judged {
    if edit made.last() is some(row) and row.is_continued_by(period) {
      row.last = period.number
      row.summary = merged(row.summary, period.summary)
    } else {
      made.push(Row { first: period.number, last: period.number, summary: period.summary })
    }
  }

  made
}

fn Row.is_continued_by(self, period: Period) -> Bool {
  period.number == @last + 1
    and period.summary.previous.is_accepted == @summary.previous.is_accepted
    and period.summary.verdict == @summary.verdict
}

fn merged(earlier: Summary, later: Summary) -> Summary {
  is_farther = distance(later.previous) > distance(earlier.previous)
  Summary {
    ..earlier,
    previous: if is_farther { later.previous } else { earlier.previous },
    agreed: spanning(earlier.agreed, later.agreed),
    inside: min(earlier.inside, later.inside),
    outside: min(earlier.outside, later.outside),
  }
}

// How far the old average is from zero.
fn distance(previous: OldVerdict) -> i128 {
  average = i128(previous.average_ms)
  max(average, -average)
}

fn spanning(a: Range?, b: Range?) -> Range? {
  (one, other) = (try a, try b)
  Range { low: min(one.low, other.low), high: max(one.high, other.high) }
}

// A monitor dissents in `dissenting` of the `present` periods in which it has an exchange.
pub data Dissenter { monitor: Text, dissenting: Size, present: Size, first: Number }

// The periods have to be in order of time.
pub fn dissenters(judged: [Period]) -> List<Dissenter> {
  visits = judged.flat_map(period => period.visits)
  visits.group_by(visit => visit.monitor).filter_map((monitor, own) => {
    contrary = own.filter(visit => visit.dissents)
    first = try contrary.first()
    Dissenter { monitor, dissenting: contrary.size, present: own.size, first: first.period }
  })
}

pub table Standing | label: Str {
  only_right       | "right when decided"
  only_wrong       | "wrong when decided"
  both             | "both"
  never_decided    | "never decided"
}

pub fn standing(judged: [Period]) -> Standing {
  was_right = judged.any(period => period.summary.verdict == :right)
  was_wrong = judged.any(period => period.summary.verdict == :wrong)
  match (was_right, was_wrong) {
    (true, false) => :only_right
    (false, true) => :only_wrong
    (true, true) => :both
    (false, false) => :never_decided
  }
}
