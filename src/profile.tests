fn Tree.depth(self) -> Int {
  :node(node) = self else return 0
  1 + max(node.west.depth(), node.east.depth())
}

fn millimeters(count: Int) -> Spot { units.Meters.units(count) }

// Compares the tree with a scan of the reports, for each stretch between two of `ends`.
fn check_against_scan(reports: [(Spot, Height)], ends: [Spot]) {
  var profile = Profile.new()
  for (spot, height) in reports { profile.raise(spot, height) }

  for from in ends {
    for to in ends.filter(to => from <= to) {
      inside = reports.filter(((spot, _)) => from <= spot <= to)
      expect profile.tallest(Stretch { from, to }) == (inside.map(report => report.1).max() else 0)
    }
  }
}

test "the tallest is what a scan of the reports finds" (reports: List<(Spot, Height)>, end: Spot) {
  check_against_scan(reports, reports.first_items(8).map(report => report.0) + [0, end, 1_000_000])
}

test "spots a millimeter apart are told apart" (reports: List<(u8, Height)>) {
  start = each(0, 499_999_997, 999_999_993)  // the west end, the root's middle and the east end
  check_against_scan(
    reports.map(((offset, height)) => (millimeters(start + offset % 8), height)),
    List.filled_by(8, offset => millimeters(start + offset)),
  )
}

test "a crew that walks from one end doesn't make the tree deep" {
  var profile = Profile.new()
  for step in 0..10_000 { profile.raise(millimeters(step), 1) }
  expect profile.root.depth() <= 31
}

test "the tree stays shallow wherever a crew starts, and whichever way it walks" (start: Spot) {
  direction = each(1, -1)
  var profile = Profile.new()
  for step in 0..200 {
    spot = Spot.of(units.Meters.units(start.units + direction * step)) else break
    profile.raise(spot, 1)
    profile.raise(spot, 2)
  }

  expect profile.root.depth() <= 31
}

test "a walk gives each reported spot once, with its highest report" (reports: List<(u8, Height)>) {
  spacing = each(1, 3_900_000)  // in one corner of the tree, or all over it
  var profile = Profile.new(), highest = Map<Spot, Height>()
  for (post, height) in reports {
    spot = millimeters(spacing * post)
    profile.raise(spot, height)
    highest[spot] = max(highest.get(spot) else 0, height)
  }

  walked = profile.walk(units.everywhere).list()
  expect walked.size == highest.size
  expect Map.of_pairs(walked) == highest
}

test "a walk over a stretch gives just the spots inside it" (posts: List<u8>, a: u8, b: u8) {
  spacing = each(1, 3_900_000)
  var profile = Profile.new()
  for post in posts { profile.raise(millimeters(spacing * post), 0) }

  west = min(a, b)
  east = max(a, b)
  stretch = Stretch { from: millimeters(spacing * west), to: millimeters(spacing * east) }
  inside = Set.of(posts).filter(post => west <= post <= east)
  expect profile.walk(stretch).map(item => item.0).sorted()
    == inside.map(post => millimeters(spacing * post)).sorted()
}

test "a merged profile is as if it had been given both sets of reports" (
  first: List<(u8, Height)>,
  second: List<(u8, Height)>,
) {
  spacing = each(1, 3_900_000)
  var merged = Profile.new(), other = Profile.new(), both = Profile.new()
  for (post, height) in first { merged.raise(millimeters(spacing * post), height) }
  for (post, height) in second { other.raise(millimeters(spacing * post), height) }
  for (post, height) in first + second { both.raise(millimeters(spacing * post), height) }

  expect merged.has_fewer_spots(other)
    == (merged.walk(units.everywhere).count() < other.walk(units.everywhere).count())

  merged.merge(other)
  expect merged.walk(units.everywhere).list().sorted()
    == both.walk(units.everywhere).list().sorted()
  expect merged.tallest(units.everywhere) == both.tallest(units.everywhere)
  expect merged.root.depth() <= 31
}
