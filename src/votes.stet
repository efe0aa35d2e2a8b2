// What the monitors of one server say together. A majority is more than half of `voters`, which
// counts all of its monitors. One that's absent from the period being judged has no view.
import ./ranges { Limit, Offset, Placement, Range, is_allowed }

// Where one exchange that isn't set aside places the server, by its own range.
pub data Sighting { line: Int, side: Placement }

// Where one monitor places the server. It has no range if all of its exchanges were set aside.
pub data View {
  monitor: Text,
  range: Range?,
  vote: Placement,
  sightings: List<Sighting>,
  shows_move: Bool,  // Two of its exchanges have ranges that share no offset.
}

pub type Verdict = right | wrong | undecided

// Dissent at times has the first sighting that contradicts the verdict, and how many do.
pub type Dissent = overall | at_times(first: Sighting, count: Int)

pub data Dissenter { view: View, dissent: Dissent }

pub fn View.holds(self, offset: Offset) -> Bool {
  // The code and its claims both call this, so they would share a slip in it.
  claim result == (@range is some(range) and range.low <= offset <= range.high)

  @range is some(range) and range.holds(offset)
}

pub fn tally(views: [View], side: Placement) -> Int { views.count(view => view.vote == side) }

fn is_majority(votes: Int, voters: Size) -> Bool { votes > voters / 2 }

pub spec fn most_place(views: [View], voters: Size, side: Placement) -> Bool {
  2 * views.count(view => view.vote == side) > voters
}

pub spec fn most_hold(views: [View], voters: Size, offset: Offset) -> Bool {
  2 * views.count(view => view.holds(offset)) > voters
}

// The monitor's range holds the true offset, and it doesn't vote for the other side of the limit.
pub spec fn is_right(view: View, truth: Offset, limit: Limit) -> Bool {
  view.holds(truth)
    and view.vote != (if is_allowed(truth, limit) { Placement.outside } else { Placement.inside })
}

pub spec fn most_are_right(views: [View], voters: Size, truth: Offset, limit: Limit) -> Bool {
  2 * views.count(view => is_right(view, truth, limit)) > voters
}

pub fn verdict(views: [View], voters: Size) -> Verdict {
  require views.size <= voters

  claim (result == :wrong) == most_place(views, voters, :outside)
  claim (result == :right) == most_place(views, voters, :inside)

  if is_majority(tally(views, :outside), voters) { return :wrong }
  if is_majority(tally(views, :inside), voters) { :right } else { :undecided }
}

// How many monitors show that the server's offset moved, or none unless they're a majority.
pub fn monitors_showing_move(views: [View], voters: Size) -> Int? {
  showing = views.count(view => view.shows_move)
  if is_majority(showing, voters) { showing } else { none }
}

// While most monitors are right, the others can't bring about a false verdict.
pub proof fn minority_cannot_mislead(views: [View], voters: Size, limit: Limit, truth: Offset) {
  require views.size <= voters, most_are_right(views, voters, truth, limit)

  claim most_hold(views, voters, truth)
  claim if is_allowed(truth, limit) { verdict(views, voters) != :wrong }
  claim if not is_allowed(truth, limit) { verdict(views, voters) != :right }
}

// Whether `agreed` runs from the lowest offset that a majority allow to the highest, or is none
// because there's no such offset.
pub spec fn is_agreed_range(agreed: Range?, views: [View], voters: Size) -> Bool {
  span = agreed else return every offset: Offset { not most_hold(views, voters, offset) }
  most_hold(views, voters, span.low)
    and most_hold(views, voters, span.high)
    and every offset: Offset {
      if most_hold(views, voters, offset) { span.low <= offset <= span.high }
    }
}

// Returns the least range that has every offset on which a majority agree. The part where the most
// ranges overlap would be narrower, but a few faulty monitors could pull that away from the truth.
pub fn agreed_range(views: [View], voters: Size) -> Range? {
  claim every offset: Offset {
    if most_hold(views, voters, offset) { result is some(agreed) and agreed.holds(offset) }
  }

  claim if result is some(agreed) {
    most_hold(views, voters, agreed.low) and most_hold(views, voters, agreed.high)
  }

  // A majority can only begin or end where some monitor's range does.
  known = views.filter_map(view => view.range)
  starts = agreed_among(known.map(range => range.low), views, voters)
  stops = agreed_among(known.map(range => range.high), views, voters)
  prove every offset: Offset {
    if most_hold(views, voters, offset) {
      starts.has(core(views, offset).low) and stops.has(core(views, offset).high)
    }
  } by {
    core_is_agreed(views, voters, offset)
  }

  Range { low: try starts.min(), high: try stops.max() }
}

// The part that's shared by all of the ranges that hold `offset`, or the offset alone if none does.
spec fn core(views: [View], offset: Offset) -> Range {
  claim result.holds(offset)
  claim every view in views {
    if view.holds(offset) { view.holds(result.low) and view.holds(result.high) }
  }

  claim if views.any(view => view.holds(offset)) {
    views.any(view => view.range is some(range) and range.low == result.low)
      and views.any(view => view.range is some(range) and range.high == result.high)
  }

  last = views.last() else return Range { low: offset, high: offset }
  earlier = views[..views.size - 1]
  common = core(earlier, offset)
  range = last.range else return common
  if not range.holds(offset) { return common }
  if not earlier.any(view => view.holds(offset)) { return range }
  Range { low: max(common.low, range.low), high: min(common.high, range.high) }
}

proof fn core_is_agreed(views: [View], voters: Size, offset: Offset) {
  claim if most_hold(views, voters, offset) {
    most_hold(views, voters, core(views, offset).low)
      and most_hold(views, voters, core(views, offset).high)
  }
}

// Returns the offsets that a majority allow. Sorting saves asking each monitor about each offset.
fn agreed_among(offsets: [Offset], views: [View], voters: Size) -> List<Offset> {
  claim result == offsets.filter(offset => most_hold(views, voters, offset))

  known = views.filter_map(view => view.range)
  lows = known.map(range => range.low).sorted()
  highs = known.map(range => range.high).sorted()
  prove every offset in offsets {
    holding(lows, highs, offset) == views.count(view => view.holds(offset))
  } by {
    ends_count_holders(views, offset)
    prove lows.count(low => low <= offset)
      == known.map(range => range.low).count(low => low <= offset)
    prove highs.count(high => high < offset)
      == known.map(range => range.high).count(high => high < offset)
  }

  offsets.filter(offset => is_majority(holding(lows, highs, offset), voters))
}

// How many ranges hold `offset`, given their ends in order: those that have begun, less those that
// have ended.
fn holding(lows: [Offset], highs: [Offset], offset: Offset) -> Int {
  proved require lows.is_sorted(), highs.is_sorted()

  claim result == lows.count(low => low <= offset) - highs.count(high => high < offset)

  lows.partition_point(low => low <= offset) - highs.partition_point(high => high < offset)
}

proof fn ends_count_holders(views: [View], offset: Offset) {
  claim views.count(view => view.holds(offset))
    == views.filter_map(view => view.range).map(range => range.low).count(low => low <= offset)
      - views.filter_map(view => view.range).map(range => range.high).count(high => high < offset)
}

// A monitor dissents overall if its range misses the agreed one, or it votes the opposite of the
// verdict. Failing that, it dissents at times if any of its exchanges shows the opposite.
fn View.dissent(self, agreed: Range?, outcome: Verdict) -> Dissent? {
  if @range is some(own) and agreed is some(common) and not own.overlaps(common) { return :overall }
  opposite: Placement = match outcome {
    :right => :outside
    :wrong => :inside
    :undecided => return none
  }

  if @vote == opposite { return :overall }
  contrary = @sightings.filter(sighting => sighting.side == opposite)
  :at_times(try contrary.first(), contrary.size)
}

spec fn dissents_overall(view: View, views: [View], voters: Size, agreed: Range?) -> Bool {
  (view.range is some(own)
      and agreed is some(span)
      and (own.high < span.low or own.low > span.high))
    or (view.vote == :outside and most_place(views, voters, :inside))
    or (view.vote == :inside and most_place(views, voters, :outside))
}

pub spec fn contrary_sightings(view: View, views: [View], voters: Size) -> [Sighting] {
  if most_place(views, voters, :outside) {
    return view.sightings.filter(each => each.side == :inside)
  }

  if most_place(views, voters, :inside) {
    view.sightings.filter(each => each.side == :outside)
  } else {
    []
  }
}

// The monitor's dissent is of the right kind, and has the right numbers.
spec fn is_well_described(named: Dissenter, views: [View], voters: Size, agreed: Range?) -> Bool {
  contrary = contrary_sightings(named.view, views, voters)
  if dissents_overall(named.view, views, voters, agreed) { return named.dissent == :overall }
  named.dissent is :at_times(first, count) and contrary.first() == first and contrary.size == count
}

// Each dissenter of either kind is named once, and nobody else is.
pub spec fn are_dissenters(
  named: [Dissenter],
  views: [View],
  voters: Size,
  agreed: Range?,
) -> Bool {
  named.map(each => each.view) == views.filter(view => {
    dissents_overall(view, views, voters, agreed)
      or contrary_sightings(view, views, voters).size > 0
  }) and named.all(each => is_well_described(each, views, voters, agreed))
}

pub fn dissenters(views: [View], voters: Size) -> List<Dissenter> {
  require views.size <= voters

  claim if agreed_range(views, voters) returns span { are_dissenters(result, views, voters, span) }

  // While most monitors are right, none of those dissents overall.
  claim every truth: Offset, limit: Limit {
    if most_are_right(views, voters, truth, limit) {
      every named in result {
        if named.dissent == :overall { not is_right(named.view, truth, limit) }
      }
    }
  } by {
    minority_cannot_mislead(views, voters, limit, truth)
  }

  agreed = agreed_range(views, voters)
  outcome = verdict(views, voters)

  prove every view in views {
    if view.dissent(agreed, outcome) is some(dissent) {
      is_well_described(Dissenter { view, dissent }, views, voters, agreed)
    }
  }

  views.filter_map(view => view.dissent(agreed, outcome)
    .map(dissent => Dissenter { view, dissent }))
}
