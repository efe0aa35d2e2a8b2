// The terms that the claims in assessment.stet use, and two promises about them. None of this runs.
part of assessment

// Each monitor that made an exchange, even if all of its exchanges are set aside.
pub spec fn monitors(records: [Record]) -> [Text] {
  claim result.all_distinct(monitor => monitor)
  claim every record in records { result.has(record.monitor) }
  claim every monitor in result { records.any(record => record.monitor == monitor) }

  last = records.last() else return []
  earlier = monitors(records[..records.size - 1])
  if earlier.has(last.monitor) { earlier } else { earlier + [last.monitor] }
}

// The ranges of one monitor's possible exchanges.
spec fn evidence(records: [Record], monitor: Text) -> [Range] {
  records
    .filter(record => record.monitor == monitor)
    .filter_map(record => if record.exchange.measure() is :possible(range) { range } else { none })
}

// The line and side of each of those exchanges, in the order of the file.
spec fn seen_by(records: [Record], monitor: Text, limit: Limit) -> [Sighting] {
  records.filter(record => record.monitor == monitor).filter_map(record => sighting(record, limit))
}

spec fn vote(records: [Record], monitor: Text, limit: Limit) -> Placement {
  own = evidence(records, monitor)
  if ranges.show_outside(own, limit) { return :outside }
  if ranges.show_inside(own, limit) { :inside } else { :unsure }
}

pub spec fn most_show(records: [Record], voters: Size, limit: Limit, side: Placement) -> Bool {
  2 * monitors(records).count(monitor => vote(records, monitor, limit) == side) > voters
}

spec fn count_showing_move(records: [Record]) -> Int {
  monitors(records).count(monitor => ranges.some_pair_shows_move(evidence(records, monitor)))
}

// Each monitor has one view, however many exchanges it made, and nobody else has one. All that's in
// it comes from all of its own possible exchanges, and from no others.
spec fn are_views_of(views: [View], records: [Record], limit: Limit) -> Bool {
  is_permutation(views.map(view => view.monitor), monitors(records))
    and views.all(view => ranges.is_combination(view.range, evidence(records, view.monitor)))
    and views.all(view => view.vote == vote(records, view.monitor, limit))
    and views.all(view => view.sightings == seen_by(records, view.monitor, limit))
    and views.all(
      view => view.shows_move == ranges.some_pair_shows_move(evidence(records, view.monitor))
    )
}

// The monitor has a possible exchange, and each of those holds the true offset.
pub spec fn is_sound(records: [Record], monitor: Text, truth: Offset) -> Bool {
  own = evidence(records, monitor)
  own.size > 0 and own.all(range => range.low <= truth <= range.high)
}

pub spec fn most_are_sound(records: [Record], voters: Size, truth: Offset) -> Bool {
  2 * monitors(records).count(monitor => is_sound(records, monitor, truth)) > voters
}

// The monitor made a possible exchange whose own range is wholly on this side of the limit.
spec fn ever_saw(records: [Record], monitor: Text, limit: Limit, side: Placement) -> Bool {
  any record in records {
    record.monitor == monitor
      and record.exchange.measure() is :possible(range)
      and is_wholly_on(side, range, limit)
  }
}

spec fn is_wholly_on(side: Placement, range: Range, limit: Limit) -> Bool {
  match side {
    :inside => ranges.is_allowed(range.low, limit) and ranges.is_allowed(range.high, limit)
    :outside => ranges.is_too_fast(range.low, limit) or ranges.is_too_slow(range.high, limit)
    :unsure => false
  }
}

pub spec fn most_ever_saw(records: [Record], voters: Size, limit: Limit, side: Placement) -> Bool {
  2 * monitors(records).count(monitor => ever_saw(records, monitor, limit, side)) > voters
}

// The monitor has a possible exchange, and each of those is wholly on this side of the limit.
spec fn always_saw(records: [Record], monitor: Text, limit: Limit, side: Placement) -> Bool {
  own = evidence(records, monitor)
  own.size > 0 and own.all(range => range.placement(limit) == side)
}

spec fn most_always_saw(records: [Record], voters: Size, limit: Limit, side: Placement) -> Bool {
  2 * monitors(records).count(monitor => always_saw(records, monitor, limit, side)) > voters
}

// The monitor made a possible exchange that's wholly on the other side of the limit.
pub spec fn contradicts(records: [Record], monitor: Text, limit: Limit, verdict: Verdict) -> Bool {
  (verdict == :right and ever_saw(records, monitor, limit, :outside))
    or (verdict == :wrong and ever_saw(records, monitor, limit, :inside))
}

// An impossible exchange is no evidence for anyone, wherever it stands in the file.
pub proof fn impossible_exchange_is_ignored(
  earlier: [Record],
  bad: Record,
  later: [Record],
  monitor: Text,
) {
  require bad.exchange.measure() is :impossible(_)

  claim evidence(earlier + [bad] + later, monitor) == evidence(earlier + later, monitor)
}

// While most monitors are sound in the whole file, no part of it shows a false verdict, whichever
// of them are absent from that part.
pub proof fn absence_cannot_mislead(
  own: [Record],
  records: [Record],
  voters: Size,
  limit: Limit,
  truth: Offset,
) {
  require own.all(record => records.has(record))
  require voters == monitors(records).size, most_are_sound(records, voters, truth)

  claim if ranges.is_allowed(truth, limit) { not most_ever_saw(own, voters, limit, :outside) }
  claim if not ranges.is_allowed(truth, limit) { not most_ever_saw(own, voters, limit, :inside) }

  part_has_no_more_unsound(own, records, truth)
  prove every monitor in monitors(own) {
    if is_sound(records, monitor, truth) and ranges.is_allowed(truth, limit) {
      not ever_saw(own, monitor, limit, :outside)
    }
  }

  prove every monitor in monitors(own) {
    if is_sound(records, monitor, truth) and not ranges.is_allowed(truth, limit) {
      not ever_saw(own, monitor, limit, :inside)
    }
  }
}
