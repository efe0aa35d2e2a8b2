// These tests count in whole seconds, and allow two either way.
const limit_ms = 2000

fn seconds(low: Int, high: Int) -> Range {
  Range { low: i128(low) * ranges.ticks_per_second, high: i128(high) * ranges.ticks_per_second }
}

// Monitors named a, b, c and so on, with these ranges.
fn panel(ends: [(Int, Int)]) -> List<View> {
  List.filled_by(ends.size, i => {
    range = seconds(ends[i].0, ends[i].1)
    side = range.placement(limit_ms)
    View {
      monitor: "{Char(u8(Int('a') + i))}",
      range,
      vote: side,
      sightings: [Sighting { line: i + 1, side }],
      shows_move: false,
    }
  })
}

fn named(ends: [(Int, Int)]) -> Text {
  dissenters(panel(ends), ends.size).map(each => each.view.monitor).join(" ")
}

test "a verdict takes more than half of the monitors" {
  expect verdict(panel([(3, 4), (3, 4), (0, 1)]), 3) == :wrong
  expect verdict(panel([(3, 4), (0, 1), (0, 1)]), 3) == :right
  expect verdict(panel([(3, 4), (3, 4), (0, 1), (0, 1)]), 4) == :undecided
  expect verdict(panel([(3, 4), (2, 9), (2, 9)]), 3) == :undecided
  expect verdict([], 0) == :undecided
}

test "monitors needn't agree on which way a server is wrong" {
  views = panel([(3, 4), (-4, -3), (0, 1)])
  expect verdict(views, views.size) == :wrong and agreed_range(views, views.size) is none
}

test "a monitor with no range counts, but doesn't vote or dissent" {
  mute = View { monitor: "mute", range: none, vote: :unsure, sightings: [], shows_move: false }
  views = panel([(3, 4)]) + [mute]
  expect verdict(views, views.size) == :undecided and agreed_range(views, views.size) is none
  expect dissenters(views + panel([(3, 4)]), 3).is_empty()
}

test "the agreed range has all that a majority allow" {
  expect agreed_range(panel([(0, 4), (2, 6), (9, 9)]), 3) == seconds(2, 4)
  expect agreed_range(panel([(0, 2), (2, 6)]), 2) == seconds(2, 2)
  expect agreed_range(panel([(0, 1), (0, 9), (8, 9)]), 3) == seconds(0, 9)
  expect agreed_range(panel([(0, 1), (2, 3)]), 2) is none
}

test "a monitor dissents if it misses the agreed range, even with the same verdict" {
  expect named([(0, 1), (0, 1), (5, 6)]) == "c"
  expect named([(-2, -1), (0, 1), (0, 1)]) == "a"
  expect named([(0, 1), (0, 1), (1, 6)]) == ""
}

test "a monitor dissents if it contradicts the verdict, even with no agreed range" {
  expect named([(3, 4), (-4, -3), (0, 1)]) == "c"
  expect named([(3, 4), (-2, -1), (0, 1)]) == "a"
  expect named([(3, 4), (0, 1)]) == ""
}

test "two faulty monitors can't have an honest one named" {
  expect named([(0, 1), (0, 9), (0, 9), (8, 9), (8, 9)]) == ""
}

test "absent monitors count in every majority" {
  views = panel([(0, 1), (0, 2), (5, 6), (1, 2)])
  expect verdict(views, 5) == :right and agreed_range(views, 5) == seconds(1, 1)
  expect dissenters(views, 5).map(each => each.view.monitor) == ["c"]

  expect verdict(views, 6) == :undecided and agreed_range(views, 6) is none
  expect dissenters(views, 6).is_empty()
}
