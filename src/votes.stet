// What the monitors of one server say together.
import ./ranges { Limit, Offset, Placement, Range, is_allowed }

// Where one monitor places the server. It has no range if all of its exchanges were set aside.
pub data View { monitor: Text, range: Range? }

pub type Verdict = right | wrong | undecided

pub fn View.holds(self, offset: Offset) -> Bool {
  // The code and its claims both call this, so they would share a slip in it.
  claim result == (@range is some(range) and range.low <= offset <= range.high)

  @range is some(range) and range.holds(offset)
}

pub fn View.placement(self, limit: Limit) -> Placement {
  range = @range else return :unsure
  range.placement(limit)
}

pub fn tally(views: [View], limit: Limit, placement: Placement) -> Int {
  views.count(view => view.placement(limit) == placement)
}

fn is_majority(votes: Int, monitors: Size) -> Bool { votes > monitors / 2 }

pub spec fn most_place(views: [View], limit: Limit, placement: Placement) -> Bool {
  2 * views.count(view => view.range is some(range) and range.placement(limit) == placement)
    > views.size
}

pub spec fn most_hold(views: [View], offset: Offset) -> Bool {
  2 * views.count(view => view.holds(offset)) > views.size
}

pub fn verdict(views: [View], limit: Limit) -> Verdict {
  claim (result == :wrong) == most_place(views, limit, :outside)
  claim (result == :right) == most_place(views, limit, :inside)

  if is_majority(tally(views, limit, :outside), views.size) { return :wrong }
  if is_majority(tally(views, limit, :inside), views.size) { :right } else { :undecided }
}

// While most monitors' ranges hold the true offset, the others can't bring about a false verdict.
pub proof fn minority_cannot_mislead(views: [View], limit: Limit, truth: Offset) {
  require most_hold(views, truth)

  claim if is_allowed(truth, limit) { verdict(views, limit) != :wrong }
  claim if not is_allowed(truth, limit) { verdict(views, limit) != :right }
}

// Whether `agreed` runs from the lowest offset that a majority allow to the highest, or is none
// because there's no such offset.
pub spec fn is_agreed_range(agreed: Range?, views: [View]) -> Bool {
  span = agreed else return every offset: Offset { not most_hold(views, offset) }
  most_hold(views, span.low) and most_hold(views, span.high) and every offset: Offset {
    if most_hold(views, offset) { span.low <= offset <= span.high }
  }
}

// Returns the least range that has every offset on which a majority agree. The part where the most
// ranges overlap would be narrower, but a few faulty monitors could pull that away from the truth.
pub fn agreed_range(views: [View]) -> Range? {
  claim every offset: Offset {
    if most_hold(views, offset) { result is some(agreed) and agreed.holds(offset) }
  }

  claim if result is some(agreed) {
    most_hold(views, agreed.low) and most_hold(views, agreed.high)
  }

  // A majority can only begin or end where some monitor's range does.
  known = views.filter_map(view => view.range)
  starts = known.map(range => range.low).filter(end => is_agreed(views, end))
  stops = known.map(range => range.high).filter(end => is_agreed(views, end))
  prove every offset: Offset {
    if most_hold(views, offset) {
      starts.has(core(views, offset).low) and stops.has(core(views, offset).high)
    }
  } by {
    core_is_agreed(views, offset)
  }

  Range { low: try starts.min(), high: try stops.max() }
}

// The part that's shared by all of the ranges that hold `offset`, or the offset alone if none does.
spec fn core(views: [View], offset: Offset) -> Range {
  claim result.holds(offset)
  claim every view in views {
    if view.holds(offset) { view.holds(result.low) and view.holds(result.high) }
  }

  claim if views.any(view => view.holds(offset)) {
    views.any(view => view.range is some(range) and range.low == result.low)
      and views.any(view => view.range is some(range) and range.high == result.high)
  }

  last = views.last() else return Range { low: offset, high: offset }
  earlier = views[..views.size - 1]
  common = core(earlier, offset)
  range = last.range else return common
  if not range.holds(offset) { return common }
  if not earlier.any(view => view.holds(offset)) { return range }
  Range { low: max(common.low, range.low), high: min(common.high, range.high) }
}

proof fn core_is_agreed(views: [View], offset: Offset) {
  claim if most_hold(views, offset) {
    most_hold(views, core(views, offset).low) and most_hold(views, core(views, offset).high)
  }
}

fn is_agreed(views: [View], offset: Offset) -> Bool {
  is_majority(views.count(view => view.holds(offset)), views.size)
}

// A monitor dissents if its range misses the agreed one, or says the opposite of the verdict.
fn View.dissents(self, agreed: Range?, outcome: Verdict, limit: Limit) -> Bool {
  range = @range else return false
  if agreed is some(common) and not range.overlaps(common) { return true }
  match outcome {
    :right => range.placement(limit) == :outside
    :wrong => range.placement(limit) == :inside
    :undecided => false
  }
}

pub spec fn is_dissenter(view: View, views: [View], agreed: Range?, limit: Limit) -> Bool {
  own = view.range else return false
  (agreed is some(span) and (own.high < span.low or own.low > span.high))
    or (own.placement(limit) == :outside and most_place(views, limit, :inside))
    or (own.placement(limit) == :inside and most_place(views, limit, :outside))
}

pub fn dissenters(views: [View], limit: Limit) -> List<View> {
  // Each dissenter is named once, and nobody else is.
  claim if agreed_range(views) returns span {
    result == views.filter(view => is_dissenter(view, views, span, limit))
  }

  // While most monitors are right, none of those is named.
  claim every truth: Offset {
    if most_hold(views, truth) {
      every named in result { not named.holds(truth) }
    }
  }

  agreed = agreed_range(views)
  outcome = verdict(views, limit)

  // This step spares the prover a long search.
  prove every truth: Offset {
    if most_hold(views, truth) {
      outcome != (if is_allowed(truth, limit) { Verdict.wrong } else { Verdict.right })
    }
  } by {
    minority_cannot_mislead(views, limit, truth)
  }

  views.filter(view => view.dissents(agreed, outcome, limit))
}
