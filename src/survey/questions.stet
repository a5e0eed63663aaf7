// The planners' questions, and their answers.
part of survey

pub type Question =
  | tallest(PathName, Stretch)
  | clears(PathName, Height)
  | sight(PathName, Link)
  | blockers(PathName, Link)
  | mast(PathName, Plan)

pub type Answer =
  | tallest(Height)
  | clears(Bool)
  | sight(Obstacle)
  | blockers(Blockers)
  | mast(Height?)  // It's none if no mast is high enough.
  | unsurveyed

pub fn Survey.answer(self, question: Question) -> Answer {
  claim never panics except ["deep recursion"]

  claim if question is :tallest(path, stretch) {
    result is :tallest(height) and @is_tallest(path, stretch, height)
  }

  // A path is called clear exactly when no obstacle on it reaches the height.
  claim if question is :clears(path, height) {
    result is :clears(is_clear) and is_clear == every spot: Spot { @height_at(path, spot) < height }
  }

  claim if question is :sight(path, link) {
    if @is_surveyed(path, link.hop) {
      result is :sight(worst) and sight.is_worst(@profile_or_empty(path), link, worst)
    } else {
      result is :unsurveyed
    }
  }

  claim if question is :blockers(path, link) {
    if @is_surveyed(path, link.hop) {
      result is :blockers(found) and sight.are_blockers(@profile_or_empty(path), link, found)
    } else {
      result is :unsurveyed
    }
  }

  claim if question is :mast(path, plan) {
    if @is_surveyed(path, plan.hop) {
      result is :mast(found) and every mast: Height {
        sight.is_clear(@profile_or_empty(path), plan.link(mast))
          == (found is some(lowest) and lowest <= mast)
      }
    } else {
      result is :unsurveyed
    }
  }

  match question {
    :tallest(path, stretch) => :tallest(@tallest(path, stretch))
    :clears(path, height) => :clears(@clears(path, height))
    :sight(path, link) => :sight(sight.worst(@known_profile(path), link))
    :blockers(path, link) => :blockers(sight.blockers(@known_profile(path), link))
    :mast(path, plan) => :mast(sight.lowest_mast(@known_profile(path), plan))
  } catch Unsurveyed(_) {
    :unsurveyed
  }
}

fn Survey.tallest(self, path: PathName, stretch: Stretch) -> Height {
  claim @is_tallest(path, stretch, result)

  profile = @stored_profile(path) else return 0
  profile.tallest(stretch)
}

fn Survey.clears(self, path: PathName, height: Height) -> Bool {
  @tallest(path, units.everywhere) < height
}

// To a question about a link, an unknown name is unsurveyed, like a stretch with no report.
fn Survey.known_profile(self, path: PathName) -> read Profile fails Unsurveyed {
  @stored_profile(path) else fail Unsurveyed {}
}

// ## What the claims are written in

// Nothing in the stretch is above `height`, and something reaches it unless it's 0.
spec fn Survey.is_tallest(self, path: PathName, stretch: Stretch, height: Height) -> Bool {
  (every spot: Spot {
    if stretch.has(spot) { @height_at(path, spot) <= height }
  }) and (height == 0 or any spot: Spot { stretch.has(spot) and @height_at(path, spot) == height })
}

// What's known of a path, which is nothing if nobody has reported on it.
spec fn Survey.profile_or_empty(self, path: PathName) -> Profile {
  @stored_profile(path) else Profile.new()
}

spec fn Survey.is_surveyed(self, path: PathName, hop: Hop) -> Bool {
  any spot: Spot { hop.has(spot) and @is_reported(path, spot) }
}
