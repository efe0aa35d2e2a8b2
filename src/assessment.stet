// Judges one server from its exchanges, and compares that with the old verdict.
import ./archive { Record }
import ./legacy { Legacy, OldVerdict }
import ./ranges { Limit, Range }
import ./votes { Verdict, View }

pub table Finding     | label: Str {
  wrongly_accepted    | "wrongly accepted"
  wrongly_rejected    | "wrongly rejected"
  unproven_acceptance | "accepted without proof"
  unproven_rejection  | "rejected without proof"
  confirmed           | "confirmed"
}

table finding(was_accepted: Bool, verdict: Verdict) -> Finding {
  true  | :right     => :confirmed
  true  | :wrong     => :wrongly_accepted
  true  | :undecided => :unproven_acceptance
  false | :right     => :wrongly_rejected
  false | :wrong     => :confirmed
  false | :undecided => :unproven_rejection
}

pub data Assessment {
  previous: OldVerdict,
  views: List<View>,
  agreed: Range?,
  verdict: Verdict,
  dissenters: List<View>,
  finding: Finding,
}

// The ranges of the exchanges that aren't set aside.
fn kept_ranges(records: [Record]) -> List<Range> {
  records.filter_map(record => match record.exchange.measure() {
    :possible(range) => range
    :impossible(_) => none
  })
}

fn monitor_views(records: [Record]) -> List<View> {
  // Each monitor has one vote, however many exchanges it made.
  claim every record in records { result.any(view => view.monitor == record.monitor) }
  claim every i in 0..result.size {
    every j in 0..i { result[i].monitor != result[j].monitor }
  }

  records
    .group_by(record => record.monitor)
    .map((monitor, own) => View { monitor, range: ranges.combined(kept_ranges(own)) })
}

pub fn assess(records: [Record], limit: Limit) -> Assessment {
  require records.size > 0

  claim (result.verdict == :wrong) == votes.most_place(result.views, limit, :outside)
  claim (result.finding == :wrongly_accepted)
    == (result.previous.is_accepted and votes.most_place(result.views, limit, :outside))
  claim (result.finding == :wrongly_rejected)
    == (not result.previous.is_accepted and votes.most_place(result.views, limit, :inside))

  // The old module gets the impossible exchanges too, since it never set any aside.
  previous = Legacy.judge(records.map(record => record.exchange), limit)
  views = monitor_views(records)
  verdict = votes.verdict(views, limit)
  Assessment {
    previous,
    views,
    agreed: votes.agreed_range(views),
    verdict,
    dissenters: votes.dissenters(views, limit),
    finding: finding(previous.is_accepted, verdict),
  }
}
