// Compares the answers with a slow model that's written from "Checking a link" in README.md. It
// shares no arithmetic with the code, so that a slip in either shows up.
import ./units { Frequency }

type Reports = [(Spot, Height)]

// The least number from 0 to `high` that passes, or `high` + 1 if none does.
fn least(high: Int, passes: fn(Int) -> Bool) -> Int {
  var low = 0, end = high + 1
  while low < end {
    middle = (low + end) / 2
    if passes(middle) { end = middle } else { low = middle + 1 }
  }

  low
}

// Each length is found by a search in millimeters, with the formula's fractions multiplied out.
fn model_margin(link: Link, spot: Spot, height: Height) -> Meters {
  a = i128((spot - link.hop.from).units)
  b = i128((link.hop.to - spot).units)
  megahertz = link.hop.frequency.units
  line = least(10_000_000, n => (a + b) * n > b * link.west.units + a * link.east.units) - 1
  bulge = least(20_000_000, n => i128(n) * 1000 * 17_000_000 >= a * b)
  room = least(1_000_000, n => (a + b) * n * n * megahertz * 100 * 10 >= a * b * 36 * 3 * 1_000_000)
  Meters.units(line - bulge - room) - height
}

// The reported obstacles, and the bare ones too if `has_ground`, with the worst first.
fn model_obstacles(reports: Reports, link: Link, has_ground: Bool) -> List<Obstacle> {
  var heights = Map<Spot, Height>()
  for (spot, height) in reports { heights[spot] = max(heights.get(spot) else 0, height) }
  if has_ground {
    for meters in link.hop.from.to_int(:floor)..=link.hop.to.to_int(:floor) {
      if meters % 10 == 0 and not heights.has(Meters(meters)) { heights[Meters(meters)] = 0 }
    }
  }

  heights
    .map((spot, height) => (spot, height))
    .filter(((spot, _)) => link.hop.from <= spot <= link.hop.to)
    .map(((spot, height)) => Obstacle { spot, height, margin: model_margin(link, spot, height) })
    .sorted_by(obstacle => (obstacle.margin, obstacle.spot))
}

fn model_is_surveyed(reports: Reports, link: Link) -> Bool {
  not model_obstacles(reports, link, has_ground: false).is_empty()
}

fn model_worst(reports: Reports, link: Link) -> Obstacle {
  model_obstacles(reports, link, has_ground: true)[0]
}

fn model_blockers(reports: Reports, link: Link) -> Blockers {
  reported = model_obstacles(reports, link, has_ground: false)
  blocking = reported.filter(obstacle => obstacle.margin <= 0)
  Blockers { count: blocking.size, listed: copy blocking.first_items(20) }
}

// Tries heights in place of each `?`, until it has the lowest that leaves nothing in the way.
fn model_mast(reports: Reports, plan: Plan) -> Height? {
  lowest = least(10_000_000, millimeters => {
    mast: Height = Meters.units(millimeters)
    link = Link { hop: plan.hop, west: plan.west else mast, east: plan.east else mast }
    model_obstacles(reports, link, has_ground: true).all(obstacle => obstacle.margin > 0)
  })

  Height.of(Meters.units(lowest))
}

fn profile_of(reports: Reports) -> Profile {
  var profile = Profile.new()
  for (spot, height) in reports { profile.raise(spot, height) }
  profile
}

// Spots are a few steps apart and heights are few, so that reports repeat, tie and land on marks.
type Post = Int where 0 <= it <= 40
type Level = Int where 0 <= it <= 12

table Spacing | millimeters: Int {
  fine        | 1
  even        | 2500
  odd         | 7001
}

type Place = west_end | across_a_mark | east_end

type Scene {
  spacing: Spacing,
  place: Place,
  posts: [(Post, Level); 6],
  more_posts: List<(Post, Level)>,
  ends: (Post, Post),
  levels: (Level, Level),
  frequency: Frequency,
}

fn Scene.spot(self, post: Post) -> Spot {
  start = match @place {
    :west_end => 0
    :across_a_mark => 499_999_980
    :east_end => 1_000_000_000 - 40 * @spacing.millimeters
  }

  Meters.units(start + post * @spacing.millimeters)
}

fn Scene.reports(self) -> List<(Spot, Height)> {
  (copy @posts[..] + @more_posts).map(((post, level)) => (@spot(post), Height(level)))
}

fn Scene.link(self) -> Link {
  (a, b) = if @ends.0 == @ends.1 { (0, 40) } else { @ends }
  hop = Hop { from: @spot(min(a, b)), to: @spot(max(a, b)), frequency: @frequency }
  Link { hop, west: Height(@levels.0), east: Height(@levels.1) }
}

test "any margin is the model's" (link: Link, offset: Spot, height: Height) {
  spot: Spot = link.hop.from + offset % (link.hop.to - link.hop.from + 0.001)
  expect link.obstacle(spot, height).margin == model_margin(link, spot, height)
}

test "the worst obstacle is the model's" (scene: Scene) {
  reports = scene.reports()
  if model_is_surveyed(reports, scene.link()) {
    expect worst(profile_of(reports), scene.link()) == model_worst(reports, scene.link())
  } else {
    expect worst(profile_of(reports), scene.link()) fails Unsurveyed {}
  }
}

test "no report raises the margin" (scene: Scene) {
  var profile = Profile.new()
  for (spot, height) in scene.reports() {
    before: Obstacle? = worst(profile, scene.link()) catch Unsurveyed(_) { none }
    profile.raise(spot, height)
    if before is some(earlier) { expect worst(profile, scene.link()).margin <= earlier.margin }
  }
}

test "ground counts at both ends of a stretch, and not beyond them" {
  profile = profile_of([(15, 0)])
  on_marks = Hop { from: 10, to: 20, frequency: 100 }
  expect worst(profile, Link { hop: on_marks, west: 0, east: 9 }).spot == 10
  expect worst(profile, Link { hop: on_marks, west: 9, east: 0 }).spot == 20

  between_marks = Hop { from: 10.001, to: 19.999, frequency: 100 }
  expect worst(profile, Link { hop: between_marks, west: 0, east: 0 }).spot == 15
}

test "the blockers are the model's" (scene: Scene) {
  reports = scene.reports()
  if model_is_surveyed(reports, scene.link()) {
    expect blockers(profile_of(reports), scene.link()) == model_blockers(reports, scene.link())
  } else {
    expect blockers(profile_of(reports), scene.link()) fails Unsurveyed {}
  }
}

test "every blocker is counted, and the worst 20 are listed" (levels: [Level; 41]) {
  count = each(19, 20, 21, 41)
  link = Link { hop: Hop { from: 0, to: 40, frequency: 100 }, west: 0, east: 0 }

  // The link is level, so spots that are as far from either end can tie.
  reports = List.filled_by(count, i => (Spot(i * 17 % 41), Height(levels[i] % 3)))
  found = blockers(profile_of(reports), link)
  expect found == model_blockers(reports, link)
  expect found.count == count
}

fn plans_for(link: Link) -> [Plan; 3] {
  Link { hop, west, east } = link
  [
    Plan { hop, west: none, east },
    Plan { hop, west, east: none },
    Plan { hop, west: none, east: none },
  ]
}

test "the lowest mast is the model's" (scene: Scene) {
  reports = scene.reports()
  for plan in plans_for(scene.link()) {
    if model_is_surveyed(reports, scene.link()) {
      expect lowest_mast(profile_of(reports), plan) == model_mast(reports, plan)
    } else {
      expect lowest_mast(profile_of(reports), plan) fails Unsurveyed {}
    }
  }
}

test "a mast can be 0 or 10000 meters, and no more" {
  hop = Hop { from: 1, to: 9, frequency: 5.8 }
  expect lowest_mast(profile_of([(1, 5)]), Plan { hop, west: 5.001, east: none }) == 0

  plan = Plan { hop, west: none, east: none }
  expect lowest_mast(profile_of([(1, 9999.999)]), plan) == 10_000
  expect lowest_mast(profile_of([(1, 10_000)]), plan) is none
}
