// Judges one server from its exchanges, and compares that with the old verdict.
part specs/assessment, proofs/assessment

import ./archive { Record }
import ./legacy { Legacy, OldVerdict }
import ./ranges { Limit, Offset, Placement, Range }
import ./votes { Dissenter, Sighting, Verdict, View }

pub table Finding     | label: Str {
  wrongly_accepted    | "wrongly accepted"
  wrongly_rejected    | "wrongly rejected"
  unproven_acceptance | "accepted without proof"
  unproven_rejection  | "rejected without proof"
  confirmed           | "confirmed"
}

table finding(was_accepted: Bool, verdict: Verdict) -> Finding {
  true  | :right     => :confirmed
  true  | :wrong     => :wrongly_accepted
  true  | :undecided => :unproven_acceptance
  false | :right     => :wrongly_rejected
  false | :wrong     => :confirmed
  false | :undecided => :unproven_rejection
}

// What a row of the report shows.
pub data Summary {
  old_verdict: OldVerdict,
  agreed: Range?,
  inside: Int,
  outside: Int,
  voters: Size,  // This counts all of the server's monitors, even those with no view.
  verdict: Verdict,
  finding: Finding,
}

pub data Assessment {
  summary: Summary,
  views: List<View>,
  monitors_showing_move: Int?,  // This is none unless they're a majority.
  dissenters: List<Dissenter>,
}

// The records may be only some of the server's, so `voters` says how many monitors it has in all.
pub fn assess(records: [Record], limit: Limit, voters: Size) -> Assessment {
  require records.size > 0
  proved require monitors(records).size <= voters

  claim result.summary.voters == voters
  claim are_views_of(result.views, records, limit)
  claim (result.summary.verdict == :wrong) == most_show(records, voters, limit, :outside)
  claim (result.summary.verdict == :right) == most_show(records, voters, limit, :inside)
  claim (result.summary.verdict == :wrong) == votes.most_place(result.views, voters, :outside)
  claim (result.summary.verdict == :right) == votes.most_place(result.views, voters, :inside)

  claim votes.is_agreed_range(result.summary.agreed, result.views, voters)
  claim votes.are_dissenters(result.dissenters, result.views, voters, result.summary.agreed)

  // A server has moved exactly when most of its monitors show that, and their number is correct.
  claim (result.monitors_showing_move is not none) == (2 * count_showing_move(records) > voters)
  claim if result.monitors_showing_move is some(showing) { showing == count_showing_move(records) }

  // The old verdict is what the old module said of all of the exchanges, with the same limit.
  claim any Legacy.judge(given, given_limit) returned answer {
    given == records.map(record => record.exchange)
      and given_limit == limit
      and answer == result.summary.old_verdict
  }

  claim (result.summary.finding == :wrongly_accepted)
    == (result.summary.old_verdict.is_accepted and votes.most_place(result.views, voters, :outside))
  claim (result.summary.finding == :wrongly_rejected)
    == (not result.summary.old_verdict.is_accepted
      and votes.most_place(result.views, voters, :inside))
  claim (result.summary.finding == :unproven_acceptance)
    == (result.summary.old_verdict.is_accepted and result.summary.verdict == :undecided)
  claim (result.summary.finding == :unproven_rejection)
    == (not result.summary.old_verdict.is_accepted and result.summary.verdict == :undecided)

  // No server is condemned by impossible exchanges, or by the way that ranges are combined.
  claim if result.summary.verdict == :wrong { most_ever_saw(records, voters, limit, :outside) } by {
    votes_have_witnesses(records, voters, limit, :outside)
  }

  // No server is cleared unless most monitors saw it inside, however its clock moved.
  claim if result.summary.verdict == :right { most_ever_saw(records, voters, limit, :inside) }

  // Evidence that all points one way is never thrown away.
  claim if most_always_saw(records, voters, limit, :outside) { result.summary.verdict == :wrong }

  claim if most_always_saw(records, voters, limit, :inside) {
    result.summary.verdict == :right
  } by {
    one_sided_evidence_votes(records, voters, limit, :inside)
  }

  claim every view in result.views {
    if result.summary.verdict == :right and always_saw(records, view.monitor, limit, :outside) {
      result.dissenters.any(named => named.view == view and named.dissent == :overall)
    }
  } by {
    one_sided_evidence_votes(records, voters, limit, :outside)
  }

  // A monitor that contradicts the verdict is named once, whatever its other exchanges show.
  claim every monitor: Text {
    if contradicts(records, monitor, limit, result.summary.verdict) {
      result.dissenters.count(named => named.view.monitor == monitor) == 1
    }
  } by {
    contradiction_makes_a_dissenter(result, records, voters, monitor, limit)
  }

  // While most monitors are sound, no exchanges that the others send can do harm.
  claim every truth: Offset {
    if most_are_sound(records, voters, truth) {
      result.summary.verdict
          != (if ranges.is_allowed(truth, limit) { Verdict.wrong } else { Verdict.right })
        and (result.summary.agreed is some(span) and span.low <= truth <= span.high)
        and result.dissenters.all(named => not is_sound(records, named.view.monitor, truth))
    }
  } by {
    sound_views_are_right(result.views, records, voters, limit, truth)
    votes.minority_cannot_mislead(result.views, voters, limit, truth)
    sound_monitors_are_not_named(result, records, voters, limit, truth)
  }

  // Nor can they have a steady clock said to have moved.
  claim every truth: Offset {
    if most_are_sound(records, voters, truth) { result.monitors_showing_move is none }
  } by {
    sound_monitors_show_no_move(records, truth)
  }

  // The old module gets the impossible exchanges too, since it never set any aside.
  old_verdict = Legacy.judge(records.map(record => record.exchange), limit)
  views = monitor_views(records, limit)
  proof votes_follow_exchanges(views, records, voters, limit, :outside)  // This decides `wrong`.
  proof votes_follow_exchanges(views, records, voters, limit, :inside)   // This decides `right`.
  proof moves_follow_exchanges(views, records, limit)
  verdict = votes.verdict(views, voters)
  Assessment {
    summary: Summary {
      old_verdict,
      agreed: votes.agreed_range(views, voters),
      inside: votes.tally(views, :inside),
      outside: votes.tally(views, :outside),
      voters,
      verdict,
      finding: finding(old_verdict.is_accepted, verdict),
    },
    monitors_showing_move: votes.monitors_showing_move(views, voters),
    dissenters: votes.dissenters(views, voters),
    views,
  }
}

pub fn count_monitors(records: [Record]) -> Size {
  claim result == monitors(records).size

  // Set.of would need a copy of the name in every record.
  var names = Set<Text>()
  for at, record in records {
    invariant every name: Text {
      names.has(name) == records[..at].any(each => each.monitor == name)
    }

    names.add(record.monitor)
  }

  names.size
}

fn monitor_views(records: [Record], limit: Limit) -> List<View> {
  claim are_views_of(result, records, limit)

  views = records.group_by(record => record.monitor).map((monitor, own) => {
    kept = kept_ranges(own)
    View {
      monitor,
      range: ranges.combined(kept),
      vote: ranges.vote(kept, limit),
      sightings: own.filter_map(record => sighting(record, limit)),
      shows_move: ranges.shows_move(kept),
    }
  })

  prove every view in views {
    ranges.is_combination(view.range, evidence(records, view.monitor))
  }

  prove every view in views { view.vote == vote(records, view.monitor, limit) }
  prove every view in views { view.sightings == seen_by(records, view.monitor, limit) }
  prove every view in views {
    view.shows_move == ranges.some_pair_shows_move(evidence(records, view.monitor))
  }

  prove every view in views { records.any(record => record.monitor == view.monitor) }
  proof same_names(views.map(view => view.monitor), monitors(records))
  views
}

// The ranges of the exchanges that aren't set aside.
fn kept_ranges(records: [Record]) -> List<Range> {
  records.filter_map(record => match record.exchange.measure() {
    :possible(range) => range
    :impossible(_) => none
  })
}

fn sighting(record: Record, limit: Limit) -> Sighting? {
  // The code and its claims both call this, so they would share a slip in it.
  claim if result is some(seen) { seen.line == record.line }
  claim match record.exchange.measure() {
    :possible(range) => result?.side == range.placement(limit)
    :impossible(_) => result is none
  }

  :possible(range) = record.exchange.measure() else return none
  Sighting { line: record.line, side: range.placement(limit) }
}
