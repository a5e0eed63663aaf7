// What stands in a link's way, on one path.
import ./link { Hop, Link, Obstacle, Plan }
import ./profile { Profile }
import ./units { Height, Meters, Spot }

// Bare ground is an obstacle at each multiple of this many millimeters, which we call a mark. The
// code counts a mark as bare even if it has a report, since that report is at least as bad.
const mark_spacing = 10_000

fn first_mark(hop: Hop) -> Int { hop.from.units.ceil_div(mark_spacing) }
fn last_mark(hop: Hop) -> Int { hop.to.units / mark_spacing }
fn mark_spot(mark: Int) -> Spot { Meters.units(mark * mark_spacing) }

// The worst obstacle, or none if the link's stretch holds no report.
pub fn worst(profile: Profile, link: Link) -> Obstacle? {
  var found = try worst_reported(profile, link)
  for mark in first_mark(link.hop)..last_mark(link.hop) + 1 {
    ground = link.obstacle(mark_spot(mark), 0)
    if ground.is_worse_than(found) { found = ground }
  }

  found
}

fn worst_reported(profile: Profile, link: Link) -> Obstacle? {
  var found: Obstacle? = none
  for (spot, height) in profile.walk(link.hop.stretch()) {
    obstacle = link.obstacle(spot, height)
    if found is some(other) and not obstacle.is_worse_than(other) { continue }
    found = obstacle
  }

  found
}

const max_listed = 20

// How many reported spots block a link, and the worst of them, in order.
pub data Blockers { count: Int, listed: List<Obstacle> }

// Returns none if the link's stretch holds no report.
pub fn blockers(profile: Profile, link: Link) -> Blockers? {
  if not profile.has_report_in(link.hop.stretch()) { return none }

  var count = 0, listed = List<Obstacle>()
  spec spots = profile.spots(link.hop.stretch())
  spec var done = 0
  for (spot, height) in profile.walk(link.hop.stretch()) {
    invariant 0 <= count <= done <= spots.size and _rest.remaining() == spots[done..]

    prove spots[done] == (spot, height)
    spec done += 1
    obstacle = link.obstacle(spot, height)
    if obstacle.blocks() {
      count += 1
      rank(edit listed, obstacle)
    }
  }

  Blockers { count, listed }
}

// Keeps only the worst few, since there may be no memory to list them all.
fn rank(edit listed: List<Obstacle>, obstacle: Obstacle) {
  place = listed.find_where(other => obstacle.is_worse_than(other)) else listed.size
  listed.insert(place, obstacle)
  listed.truncate(max_listed)
}

// The lowest height that takes the link over every obstacle, or none if even the highest doesn't.
pub fn lowest_mast(profile: Profile, plan: Plan) -> Height? {
  var mast: Height = 0
  for (spot, height) in profile.walk(plan.hop.stretch()) {
    mast = max(mast, try plan.mast_over(spot, height))
  }

  for mark in first_mark(plan.hop)..last_mark(plan.hop) + 1 {
    mast = max(mast, try plan.mast_over(mark_spot(mark), 0))
  }

  mast
}
