// All that the crews have reported, on every path.
part snapshot

import bytes { Bytes }
import server/state_machine
import ./link { Hop, Link, Obstacle, Plan }
import ./profile { Profile }
import ./sight { Blockers }
import ./units { Height, PathName, Spot, Stretch }

pub data Report { path: PathName, spot: Spot, height: Height }
pub Report is Bytes

pub type Change = report(Report)

// What the log and a snapshot are made of. Earlier builds saved bare reports.
pub data Entry { change: Change }

pub Entry is Bytes {
  is_saved = true
  version = 2
  fn upgrade(take old: Report) -> Entry { Entry { change: :report(old) } }
}

pub type Question =
  | tallest(PathName, Stretch)
  | clears(PathName, Height)
  | sight(PathName, Link)
  | blockers(PathName, Link)
  | mast(PathName, Plan)

pub type Answer =
  | tallest(Height)
  | clears(Bool)
  | sight(Obstacle)
  | blockers(Blockers)
  | mast(Height?)
  | unsurveyed

pub type Survey { paths: Map<PathName, Profile> = Map() }
  // No obstacle ever looks lower than it did, whichever method changes the survey.
  claim every method {
    every path: PathName, spot: Spot { @height_at(path, spot) >= (old self).height_at(path, spot) }
  }

  // Nor is a report ever forgotten, even one of height 0.
  claim every method {
    every path: PathName, spot: Spot {
      @is_reported(path, spot) or not (old self).is_reported(path, spot)
    }
  }

// The stored height at a spot, or 0 if nobody has reported one.
pub spec fn Survey.height_at(self, path: PathName, spot: Spot) -> Height {
  profile = @paths.get(path) else return 0
  profile.height_at(spot)
}

pub spec fn Survey.is_reported(self, path: PathName, spot: Spot) -> Bool {
  profile = @paths.get(path) else return false
  profile.is_reported(spot)
}

pub fn Survey.new() -> Survey {
  claim every path: PathName, spot: Spot { result.height_at(path, spot) == 0 }
  claim every path: PathName, spot: Spot { not result.is_reported(path, spot) }

  Survey {}
}

// The reported spot has the higher of its two heights, and every other is as it was `earlier`.
pub spec fn Survey.has_recorded(self, earlier: Survey, report: Report) -> Bool {
  every path: PathName, spot: Spot {
    before = earlier.height_at(path, spot)
    is_reported = path == report.path and spot == report.spot
    @is_reported(path, spot) == (is_reported or earlier.is_reported(path, spot))
      and @height_at(path, spot) == if is_reported { max(before, report.height) } else { before }
  }
}

pub fn Survey.record(edit self, report: Report) {
  claim @has_recorded(old self, report)

  // A panic here would end the server, and could again whenever the log was loaded.
  claim never panics except ["deep recursion"]

  edit profile = @paths.get_or_insert(report.path, Profile.new())
  profile.raise(report.spot, report.height)
}

// Nothing in the stretch is above `height`, and something reaches it unless it's 0.
spec fn Survey.is_tallest(self, path: PathName, stretch: Stretch, height: Height) -> Bool {
  (every spot: Spot {
    if stretch.has(spot) { @height_at(path, spot) <= height }
  }) and (height == 0 or any spot: Spot { stretch.has(spot) and @height_at(path, spot) == height })
}

fn Survey.tallest(self, path: PathName, stretch: Stretch) -> Height {
  claim @is_tallest(path, stretch, result)

  profile = @paths.get(path) else return 0
  profile.tallest(stretch)
}

fn Survey.clears(self, path: PathName, height: Height) -> Bool {
  @tallest(path, units.everywhere) < height
}

// What's known of a path, which is nothing if nobody has reported on it.
spec fn Survey.profile(self, path: PathName) -> Profile { @paths.get(path) else Profile.new() }

spec fn Survey.is_surveyed(self, path: PathName, hop: Hop) -> Bool {
  any spot: Spot { hop.has(spot) and @is_reported(path, spot) }
}

fn Survey.sight(self, path: PathName, link: Link) -> Answer {
  profile = @paths.get(path) else return :unsurveyed
  :sight(sight.worst(profile, link) else return :unsurveyed)
}

fn Survey.blockers(self, path: PathName, link: Link) -> Answer {
  profile = @paths.get(path) else return :unsurveyed
  :blockers(sight.blockers(profile, link) else return :unsurveyed)
}

fn Survey.mast(self, path: PathName, plan: Plan) -> Answer {
  profile = @paths.get(path) else return :unsurveyed
  if not profile.has_report_in(plan.hop.stretch()) { return :unsurveyed }
  :mast(sight.lowest_mast(profile, plan))
}

pub fn Survey.answer(self, question: Question) -> Answer {
  claim never panics except ["deep recursion"]

  claim if question is :tallest(path, stretch) {
    result is :tallest(height) and @is_tallest(path, stretch, height)
  }

  // A path is called clear exactly when no obstacle on it reaches the height.
  claim if question is :clears(path, height) {
    result is :clears(is_clear) and is_clear == every spot: Spot { @height_at(path, spot) < height }
  }

  claim if question is :sight(path, link) {
    if @is_surveyed(path, link.hop) {
      result is :sight(worst) and sight.is_worst(@profile(path), link, worst)
    } else {
      result is :unsurveyed
    }
  }

  claim if question is :blockers(path, link) {
    if @is_surveyed(path, link.hop) {
      result is :blockers(found) and sight.are_blockers(@profile(path), link, found)
    } else {
      result is :unsurveyed
    }
  }

  claim if question is :mast(path, plan) {
    if @is_surveyed(path, plan.hop) {
      result is :mast(found) and every mast: Height {
        sight.is_clear(@profile(path), plan.link(mast))
          == (found is some(lowest) and lowest <= mast)
      }
    } else {
      result is :unsurveyed
    }
  }

  match question {
    :tallest(path, stretch) => :tallest(@tallest(path, stretch))
    :clears(path, height) => :clears(@clears(path, height))
    :sight(path, link) => @sight(path, link)
    :blockers(path, link) => @blockers(path, link)
    :mast(path, plan) => @mast(path, plan)
  }
}

// ## What a planner can rely on

// A link that's called clear passes above every report in its stretch, with room for the beam.
pub proof fn clear_means_no_report_blocks(survey: Survey, path: PathName, link: Link, spot: Spot) {
  require link.hop.has(spot) and survey.is_reported(path, spot)
  claim if survey.answer(:sight(path, link)) is :sight(worst) and worst.margin > 0 {
    survey.height_at(path, spot).units < link.headroom(spot)
  }
}

// No report raises a link's margin, or makes it unsurveyed again.
pub proof fn no_report_raises_a_margin(
  earlier: Survey,
  later: Survey,
  report: Report,
  path: PathName,
  link: Link,
) {
  require later.has_recorded(earlier, report)
  claim if earlier.answer(:sight(path, link)) is :sight(before) {
    later.answer(:sight(path, link)) is :sight(after) and after.margin <= before.margin
  }
}

// SIGHT says CLEAR at the height that MAST gives, and at no lower one. After NONE, it never does.
pub proof fn mast_is_the_lowest_that_clears(
  survey: Survey,
  path: PathName,
  plan: Plan,
  mast: Height,
) {
  claim (survey.answer(:sight(path, plan.link(mast))) is :sight(worst) and worst.margin > 0)
    == (survey.answer(:mast(path, plan)) is :mast(some(lowest)) and lowest <= mast)
}
