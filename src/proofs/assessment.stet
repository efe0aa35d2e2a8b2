// Lemmas for the claims in assessment.stet.
part of assessment

proof fn same_names(a: [Text], b: [Text]) {
  require a.all_distinct(name => name), b.all_distinct(name => name)
  require a.all(name => b.has(name)), b.all(name => a.has(name))

  claim is_permutation(a, b)
}

// Counting the views' votes is the same as counting what each monitor's exchanges show.
proof fn votes_follow_exchanges(views: [View], records: [Record], limit: Limit, side: Placement) {
  require are_views_of(views, records), side != :unsure

  claim votes.most_place(views, limit, side) == most_show(records, limit, side)

  names = views.map(view => view.monitor)
  prove every view in views {
    (view.range is some(range) and range.placement(limit) == side)
      == (vote(records, view.monitor, limit) == side)
  } by {
    ranges.vote_follows_ranges(view.range, evidence(records, view.monitor), limit)
  }

  prove views.count(view => view.range is some(range) and range.placement(limit) == side)
    == names.count(monitor => vote(records, monitor, limit) == side)
}

proof fn sound_views_hold(views: [View], records: [Record], truth: Offset) {
  require are_views_of(views, records)

  claim every view in views {
    if is_sound(records, view.monitor, truth) { view.holds(truth) }
  }

  claim if most_are_sound(records, truth) { votes.most_hold(views, truth) }

  names = views.map(view => view.monitor)
  prove every view in views {
    if is_sound(records, view.monitor, truth) { view.holds(truth) }
  }

  prove views.count(view => view.holds(truth))
    >= names.count(monitor => is_sound(records, monitor, truth))
}

proof fn outside_votes_have_witnesses(records: [Record], limit: Limit) {
  claim if most_show(records, limit, :outside) { most_saw_it_outside(records, limit) }

  prove every monitor in monitors(records) {
    if vote(records, monitor, limit) == :outside { saw_it_outside(records, monitor, limit) }
  }
}
