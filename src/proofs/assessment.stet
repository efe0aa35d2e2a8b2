// Lemmas for the claims in assessment.stet.
part of assessment

proof fn same_names(a: [Text], b: [Text]) {
  require a.all_distinct(name => name), b.all_distinct(name => name)
  require a.all(name => b.has(name)), b.all(name => a.has(name))

  claim is_permutation(a, b)
}

// Counting the views' votes is the same as counting what each monitor's exchanges show.
proof fn votes_follow_exchanges(
  views: [View],
  records: [Record],
  voters: Size,
  limit: Limit,
  side: Placement,
) {
  require are_views_of(views, records, limit), side != :unsure

  claim votes.most_place(views, voters, side) == most_show(records, voters, limit, side)

  names = views.map(view => view.monitor)
  prove views.count(view => view.vote == side)
    == names.count(monitor => vote(records, monitor, limit) == side)
}

proof fn moves_follow_exchanges(views: [View], records: [Record], limit: Limit) {
  require are_views_of(views, records, limit)

  claim views.count(view => view.shows_move) == count_showing_move(records)

  names = views.map(view => view.monitor)
  prove views.count(view => view.shows_move)
    == names.count(monitor => ranges.some_pair_shows_move(evidence(records, monitor)))
}

proof fn sound_monitors_show_no_move(records: [Record], truth: Offset) {
  claim count_showing_move(records)
    <= monitors(records).size - monitors(records).count(name => is_sound(records, name, truth))
}

proof fn sound_views_are_right(
  views: [View],
  records: [Record],
  voters: Size,
  limit: Limit,
  truth: Offset,
) {
  require are_views_of(views, records, limit)

  claim every view in views {
    if is_sound(records, view.monitor, truth) { votes.is_right(view, truth, limit) }
  }

  claim if most_are_sound(records, voters, truth) {
    votes.most_are_right(views, voters, truth, limit)
  }

  names = views.map(view => view.monitor)
  prove every view in views {
    if is_sound(records, view.monitor, truth) { votes.is_right(view, truth, limit) }
  }

  prove views.count(view => votes.is_right(view, truth, limit))
    >= names.count(monitor => is_sound(records, monitor, truth))
}

proof fn votes_have_witnesses(records: [Record], voters: Size, limit: Limit, side: Placement) {
  require side != :unsure

  claim if most_show(records, voters, limit, side) { most_ever_saw(records, voters, limit, side) }

  prove every monitor in monitors(records) {
    if vote(records, monitor, limit) == side { ever_saw(records, monitor, limit, side) }
  }
}

proof fn one_sided_evidence_votes(records: [Record], voters: Size, limit: Limit, side: Placement) {
  require side != :unsure

  claim every monitor: Text {
    if always_saw(records, monitor, limit, side) { vote(records, monitor, limit) == side }
  }

  claim if most_always_saw(records, voters, limit, side) { most_show(records, voters, limit, side) }

  prove every monitor: Text {
    if always_saw(records, monitor, limit, side) { vote(records, monitor, limit) == side }
  }
}

proof fn sightings_follow_exchanges(records: [Record], monitor: Text, limit: Limit) {
  claim seen_by(records, monitor, limit).any(seen => seen.side == :outside)
    == ever_saw(records, monitor, limit, :outside)
  claim seen_by(records, monitor, limit).any(seen => seen.side == :inside)
    == ever_saw(records, monitor, limit, :inside)
}

proof fn contradiction_makes_a_dissenter(
  assessed: Assessment,
  records: [Record],
  voters: Size,
  monitor: Text,
  limit: Limit,
) {
  require are_views_of(assessed.views, records, limit), assessed.views.size <= voters
  require votes.are_dissenters(assessed.dissenters, assessed.views, voters, assessed.summary.agreed)
  require assessed.summary.verdict == votes.verdict(assessed.views, voters)
  require contradicts(records, monitor, limit, assessed.summary.verdict)

  claim assessed.dissenters.count(named => named.view.monitor == monitor) == 1

  sightings_follow_exchanges(records, monitor, limit)
  prove every view in assessed.views {
    if view.monitor == monitor {
      votes.contrary_sightings(view, assessed.views, voters).size > 0
    }
  }

  prove monitors(records).count(name => name == monitor) == 1
  prove assessed.views.map(view => view.monitor).count(name => name == monitor) == 1
  prove assessed.views.count(view => view.monitor == monitor) == 1
  prove assessed.dissenters.map(named => named.view).count(view => view.monitor == monitor) == 1
}

proof fn sound_sightings(records: [Record], monitor: Text, limit: Limit, truth: Offset) {
  require is_sound(records, monitor, truth)

  claim every seen in seen_by(records, monitor, limit) {
    seen.side
      != (if ranges.is_allowed(truth, limit) { Placement.outside } else { Placement.inside })
  }
}

proof fn sound_monitors_are_not_named(
  assessed: Assessment,
  records: [Record],
  voters: Size,
  limit: Limit,
  truth: Offset,
) {
  require are_views_of(assessed.views, records, limit), assessed.views.size <= voters
  require votes.are_dissenters(assessed.dissenters, assessed.views, voters, assessed.summary.agreed)
  require votes.is_agreed_range(assessed.summary.agreed, assessed.views, voters)
  require most_are_sound(records, voters, truth)

  claim assessed.dissenters.all(named => not is_sound(records, named.view.monitor, truth))

  sound_views_are_right(assessed.views, records, voters, limit, truth)
  votes.minority_cannot_mislead(assessed.views, voters, limit, truth)
  prove every view in assessed.views {
    if is_sound(records, view.monitor, truth) {
      votes.contrary_sightings(view, assessed.views, voters).size == 0
    }
  } by {
    sound_sightings(records, view.monitor, limit, truth)
  }

  prove every view in assessed.dissenters.map(named => named.view) {
    not is_sound(records, view.monitor, truth)
  }
}

pub proof fn part_has_no_more_monitors(own: [Record], records: [Record]) {
  require own.all(record => records.has(record))

  claim monitors(own).size <= monitors(records).size

  prove monitors(own).all(name => monitors(records).has(name))

  same_names(monitors(own), monitors(records).filter(name => monitors(own).has(name)))
}

proof fn part_has_no_more_unsound(own: [Record], records: [Record], truth: Offset) {
  require own.all(record => records.has(record))

  claim monitors(own).count(name => not is_sound(records, name, truth))
    <= monitors(records).size - monitors(records).count(name => is_sound(records, name, truth))

  present = monitors(records).filter(name => monitors(own).has(name))
  prove monitors(own).all(name => monitors(records).has(name))
  same_names(monitors(own), present)
}
