// What stands in a link's way, on one path.
//
// The claims spell out README.md's numbers, as `10 * 1000` and `20`, where the code uses
// `mark_spacing` and `max_listed`. If they shared those constants, a slip in one would change the
// claims along with the code, and still be proved.
import ./link { Hop, Link, Obstacle, Plan }
import ./profile { Profile }
import ./units { Height, Meters, Spot }

// Bare ground is an obstacle at each multiple of this many millimeters, which we call a mark. The
// code counts a mark as bare even if it has a report, since that report is at least as bad.
const mark_spacing = 10_000

fn first_mark(hop: Hop) -> Int { hop.from.units.ceil_div(mark_spacing) }
fn last_mark(hop: Hop) -> Int { hop.to.units / mark_spacing }
fn mark_spot(mark: Int) -> Spot { Meters.units(mark * mark_spacing) }

// How `worst`, `blockers` and `lowest_mast` all fail if the link's stretch holds no report.
pub data Unsurveyed {}

pub spec fn is_surveyed(profile: Profile, hop: Hop) -> Bool {
  any spot: Spot { hop.has(spot) and profile.is_reported(spot) }
}

// Whether the hop passes over a report or bare ground at this spot.
pub spec fn is_obstacle(profile: Profile, hop: Hop, spot: Spot) -> Bool {
  hop.has(spot) and (profile.is_reported(spot) or spot.units % (10 * 1000) == 0)
}

// In millimeters.
pub spec fn margin_at(profile: Profile, link: Link, spot: Spot) -> Int {
  link.headroom(spot) - profile.height_at(spot).units
}

// Whether `obstacle` has the true height and margin for its spot.
spec fn is_accurate(profile: Profile, link: Link, obstacle: Obstacle) -> Bool {
  obstacle.height == profile.height_at(obstacle.spot)
    and obstacle.margin.units == margin_at(profile, link, obstacle.spot)
}

// Whether `obstacle` is at least as bad as one with this margin at this spot.
spec fn ranks_first(obstacle: Obstacle, margin: Int, spot: Spot) -> Bool {
  obstacle.margin.units < margin or (obstacle.margin.units == margin and obstacle.spot <= spot)
}

pub spec fn is_worst(profile: Profile, link: Link, obstacle: Obstacle) -> Bool {
  is_obstacle(profile, link.hop, obstacle.spot)
    and is_accurate(profile, link, obstacle)
    and every spot: Spot {
      if is_obstacle(profile, link.hop, spot) {
        ranks_first(obstacle, margin_at(profile, link, spot), spot)
      }
    }
}

pub fn worst(profile: Profile, link: Link) -> Obstacle fails Unsurveyed {
  claim succeeds == is_surveyed(profile, link.hop)
  claim if succeeds { is_worst(profile, link, result) }

  var found = worst_reported(profile, link) else fail Unsurveyed {}
  for mark in first_mark(link.hop)..last_mark(link.hop) + 1 {
    // A mark with a report above 0 never takes that report's place.
    invariant is_obstacle(profile, link.hop, found.spot) and is_accurate(profile, link, found)
    invariant every spot: Spot {
      if is_obstacle(profile, link.hop, spot)
          and (profile.is_reported(spot) or spot.units < mark * mark_spacing) {
        ranks_first(found, margin_at(profile, link, spot), spot)
      }
    }

    ground = link.obstacle(mark_spot(mark), 0)
    if ground.is_worse_than(found) { found = ground }
  }

  found
}

fn worst_reported(profile: Profile, link: Link) -> Obstacle? {
  claim (result is not none) == is_surveyed(profile, link.hop)
  claim if result is some(first) {
    is_obstacle(profile, link.hop, first.spot)
      and is_accurate(profile, link, first)
      and every spot: Spot {
        if link.hop.has(spot) and profile.is_reported(spot) {
          ranks_first(first, margin_at(profile, link, spot), spot)
        }
      }
  }

  var found: Obstacle? = none
  spec spots = profile.spots(link.hop.stretch())
  spec var done = 0
  for (spot, height) in profile.walk(link.hop.stretch()) {
    invariant 0 <= done <= spots.size and _rest.remaining() == spots[done..]
    invariant (found is none) == (done == 0)
    invariant if found is some(first) {
      link.hop.has(first.spot)
        and profile.is_reported(first.spot)
        and is_accurate(profile, link, first)
        and every i in 0..done {
          ranks_first(first, margin_at(profile, link, spots[i].0), spots[i].0)
        }
    }

    spec done += 1
    obstacle = link.obstacle(spot, height)
    if found is some(other) and not obstacle.is_worse_than(other) { continue }
    found = obstacle
  }

  found
}

const max_listed = 20

// How many reported spots block a link, and the worst of them, in order.
pub data Blockers { count: Int, listed: List<Obstacle> }

spec fn is_blocker(profile: Profile, link: Link, spot: Spot) -> Bool {
  link.hop.has(spot) and profile.is_reported(spot) and margin_at(profile, link, spot) <= 0
}

spec fn is_worst_first(listed: [Obstacle]) -> Bool {
  every j in 0..listed.size {
    every i in 0..j {
      listed[i].spot != listed[j].spot
        and ranks_first(listed[i], listed[j].margin.units, listed[j].spot)
    }
  }
}

// A blocker is only left out of a full list, all of whose obstacles are worse.
spec fn accounts_for(listed: [Obstacle], margin: Int, spot: Spot) -> Bool {
  (any obstacle in listed { obstacle.spot == spot })
    or (listed.size == 20 and every obstacle in listed { ranks_first(obstacle, margin, spot) })
}

pub spec fn are_blockers(profile: Profile, link: Link, found: Blockers) -> Bool {
  found.count
      == profile.spots(link.hop.stretch()).count(item => margin_at(profile, link, item.0) <= 0)
    and found.listed.size == min(found.count, 20)
    and is_worst_first(found.listed)
    and (every obstacle in found.listed {
      is_blocker(profile, link, obstacle.spot) and is_accurate(profile, link, obstacle)
    })
    and every spot: Spot {
      if is_blocker(profile, link, spot) {
        accounts_for(found.listed, margin_at(profile, link, spot), spot)
      }
    }
}

pub fn blockers(profile: Profile, link: Link) -> Blockers fails Unsurveyed {
  claim succeeds == is_surveyed(profile, link.hop)
  claim if succeeds { are_blockers(profile, link, result) }

  if not profile.has_report_in(link.hop.stretch()) { fail Unsurveyed {} }

  var count = 0, listed = List<Obstacle>()
  spec spots = profile.spots(link.hop.stretch())
  spec var done = 0
  for (spot, height) in profile.walk(link.hop.stretch()) {
    invariant 0 <= count <= done <= spots.size and _rest.remaining() == spots[done..]
    invariant count == spots[..done].count(item => margin_at(profile, link, item.0) <= 0)
    invariant listed.size == min(count, 20) and is_worst_first(listed)
    invariant every other in listed {
      is_blocker(profile, link, other.spot) and is_accurate(profile, link, other)
    }

    invariant every other in listed {
      every i in done..spots.size { spots[i].0 != other.spot }
    }

    invariant every i in 0..done {
      if is_blocker(profile, link, spots[i].0) {
        accounts_for(listed, margin_at(profile, link, spots[i].0), spots[i].0)
      }
    }

    prove spots[done] == (spot, height)
    spec done += 1
    obstacle = link.obstacle(spot, height)
    if obstacle.blocks() {
      count += 1
      rank(edit listed, obstacle)
    }
  }

  Blockers { count, listed }
}

// Keeps only the worst few, since there may be no memory to list them all.
fn rank(edit listed: List<Obstacle>, obstacle: Obstacle) {
  proved require listed.size <= 20 and is_worst_first(listed)
  proved require every other in listed { other.spot != obstacle.spot }
  claim listed.size == min((old listed).size + 1, 20) and is_worst_first(listed)
  claim every other in listed { other == obstacle or (old listed).has(other) }
  claim accounts_for(listed, obstacle.margin.units, obstacle.spot)
  claim every other in old listed { accounts_for(listed, other.margin.units, other.spot) }
  claim if (old listed).size == 20 {
    every other in listed {
      ranks_first(other, (old listed)[19].margin.units, (old listed)[19].spot)
    }
  }

  place = listed.find_where(other => obstacle.is_worse_than(other)) else listed.size
  listed.insert(place, obstacle)
  listed.truncate(max_listed)
}

pub spec fn is_clear(profile: Profile, link: Link) -> Bool {
  every spot: Spot {
    if is_obstacle(profile, link.hop, spot) { margin_at(profile, link, spot) > 0 }
  }
}

// The lowest height that takes the link over every obstacle, or none if even the highest doesn't.
pub fn lowest_mast(profile: Profile, plan: Plan) -> Height? fails Unsurveyed {
  claim succeeds == is_surveyed(profile, plan.hop)
  claim if succeeds {
    every other: Height {
      is_clear(profile, plan.link(other)) == (result is some(lowest) and lowest <= other)
    }
  }

  if not profile.has_report_in(plan.hop.stretch()) { fail Unsurveyed {} }

  var mast: Height = 0
  spec spots = profile.spots(plan.hop.stretch())
  spec var done = 0
  for (spot, height) in profile.walk(plan.hop.stretch()) {
    invariant 0 <= done <= spots.size and _rest.remaining() == spots[done..]

    // Any lower mast is blocked, and this one gets over every spot so far.
    invariant every other: Height {
      if other < mast { not is_clear(profile, plan.link(other)) }
    }

    invariant every other: Height {
      if other >= mast {
        every i in 0..done { margin_at(profile, plan.link(other), spots[i].0) > 0 }
      }
    }

    spec done += 1
    mast = max(mast, try plan.mast_over(spot, height))
  }

  for mark in first_mark(plan.hop)..last_mark(plan.hop) + 1 {
    // Any lower mast is still blocked, and this one also gets over the ground so far.
    invariant every other: Height {
      if other < mast { not is_clear(profile, plan.link(other)) }
    }

    invariant every other: Height, spot: Spot {
      if other >= mast
          and is_obstacle(profile, plan.hop, spot)
          and (profile.is_reported(spot) or spot.units < mark * mark_spacing) {
        margin_at(profile, plan.link(other), spot) > 0
      }
    }

    mast = max(mast, try plan.mast_over(mark_spot(mark), 0))
  }

  mast
}
