// All that the crews have reported, on every path.
part survey/snapshot, survey/proofs/snapshot

import bytes
import server/state_machine
import ./changes { Alias, Entry, Report }
import ./link { Hop, Link, Obstacle, Plan }
import ./name_groups { NameGroups, NameId }
import ./profile { Profile }
import ./sight { Blockers }
import ./units { Height, PathName, Spot, Stretch }

// Why an alias wasn't made: its path holds no report, or its name is an alias for another path.
pub type Refusal = unsurveyed | taken

pub type Question =
  | tallest(PathName, Stretch)
  | clears(PathName, Height)
  | sight(PathName, Link)
  | blockers(PathName, Link)
  | mast(PathName, Plan)

pub type Answer =
  | tallest(Height)
  | clears(Bool)
  | sight(Obstacle)
  | blockers(Blockers)
  | mast(Height?)
  | unsurveyed

// `names` has an entry for every name, whether it's an alias or a path's first name. A name's id is
// its entry's position, so no entry may ever be removed. `groups` says which ids stand for one
// path.
pub type Survey { names: Map<PathName, Profile> = Map(), groups: NameGroups = NameGroups.new() }
  claim @groups.size() == @names.size

  // Heights are only kept under a path's first name, so an alias hides none.
  claim every id in 0..@names.size { @groups.first_id(id) == id or @names.value_at(id).is_empty() }

  // No obstacle ever looks lower than it did, whichever method changes the survey.
  claim every method {
    every path: PathName, spot: Spot { @height_at(path, spot) >= (old self).height_at(path, spot) }
  }

  // Nor is a report ever forgotten, even one of height 0.
  claim every method {
    every path: PathName, spot: Spot {
      @is_reported(path, spot) or not (old self).is_reported(path, spot)
    }
  }

  // Two names that stand for one path always will.
  claim every method {
    every a: PathName, b: PathName { @is_same_path(a, b) or not (old self).is_same_path(a, b) }
  }

// The first name of the path that `name` stands for.
pub spec fn Survey.first_name(self, name: PathName) -> read PathName {
  opaque
  id = @names.position(name) else return name
  @names.key_at(@groups.first_id(id))
}

// A path's id is that of its first name, whose entry has its heights. An unknown name has none.
fn Survey.path_id(self, path: PathName) -> NameId? {
  @groups.climb_to_first_id(NameId(try @names.position(path)))
}

// Like `path_id`, but an unknown name becomes a path with no reports.
fn Survey.path_id_or_add(edit self, path: PathName) -> NameId {
  claim @path_id(path) == result
  claim if (old @names).has(path) { identical(self, old self) }
  claim every name: PathName {
    (old self).path_id(name) is none or @path_id(name) == (old self).path_id(name)
  }

  claim every name: PathName { @first_name(name) == (old self).first_name(name) }
  claim every name: PathName, spot: Spot {
    @height_at(name, spot) == (old self).height_at(name, spot)
      and @is_reported(name, spot) == (old self).is_reported(name, spot)
  }

  id = NameId(@names.position_or_insert(path, Profile.new()))
  if id == @groups.size() { @groups.add() }
  @groups.climb_to_first_id(id)
}

// Everything below takes a path by any of its names.
fn Survey.stored_profile(self, path: PathName) -> read Profile? {
  @names.value_at(try @path_id(path))
}

pub spec fn Survey.is_same_path(self, a: PathName, b: PathName) -> Bool {
  @first_name(a) == @first_name(b)
}

// The stored height at a spot, or 0 if nobody has reported one.
pub spec fn Survey.height_at(self, path: PathName, spot: Spot) -> Height {
  profile = @stored_profile(path) else return 0
  profile.height_at(spot)
}

pub spec fn Survey.is_reported(self, path: PathName, spot: Spot) -> Bool {
  profile = @stored_profile(path) else return false
  profile.is_reported(spot)
}

pub fn Survey.new() -> Survey {
  claim every path: PathName, spot: Spot { result.height_at(path, spot) == 0 }
  claim every path: PathName, spot: Spot { not result.is_reported(path, spot) }
  claim every a: PathName, b: PathName { result.is_same_path(a, b) == (a == b) }

  Survey {}
}

// The reported spot has the higher of its two heights, and every other is as it was `earlier`.
pub spec fn Survey.has_recorded(self, earlier: Survey, report: Report) -> Bool {
  (every name: PathName { @first_name(name) == earlier.first_name(name) })
    and every path: PathName, spot: Spot {
      before = earlier.height_at(path, spot)
      is_its_spot = earlier.is_same_path(path, report.path) and spot == report.spot
      @is_reported(path, spot) == (is_its_spot or earlier.is_reported(path, spot))
        and @height_at(path, spot) == if is_its_spot { max(before, report.height) } else { before }
    }
}

pub fn Survey.record(edit self, report: Report) {
  claim @has_recorded(old self, report)

  // A panic here would end the server, and could again whenever the log was loaded.
  claim never panics except ["deep recursion"]

  id = @path_id_or_add(report.path)
  @names.value_at(id).raise(report.spot, report.height)
}

// Every name that stood for either of the alias's paths now stands for its `path`, which has the
// reports of both. Every other name and path is as it was `earlier`.
pub spec fn Survey.has_joined(self, earlier: Survey, alias: Alias) -> Bool {
  (every name: PathName {
    @first_name(name)
      == earlier.first_name(if earlier.is_same_path(name, alias.name) { alias.path } else { name })
  })
    and every name: PathName, spot: Spot {
      if earlier.is_same_path(name, alias.name) or earlier.is_same_path(name, alias.path) {
        @height_at(name, spot)
            == max(earlier.height_at(alias.name, spot), earlier.height_at(alias.path, spot))
          and @is_reported(name, spot)
            == (earlier.is_reported(alias.name, spot) or earlier.is_reported(alias.path, spot))
      } else {
        @height_at(name, spot) == earlier.height_at(name, spot)
          and @is_reported(name, spot) == earlier.is_reported(name, spot)
      }
    }
}

// Why the alias has to be refused, if it does.
pub spec fn Survey.refusal(self, alias: Alias) -> Refusal? {
  if not any spot: Spot { @is_reported(alias.path, spot) } { return :unsurveyed }
  if @is_same_path(alias.name, alias.path) { return none }
  if @first_name(alias.name) != alias.name { :taken } else { none }
}

pub fn Survey.add_alias(edit self, alias: Alias) fails Refusal {
  claim match (old self).refusal(alias) {
    none => succeeds and @has_joined(old self, alias)
    some(:unsurveyed) => fails :unsurveyed
    some(:taken) => fails :taken
  }

  // One that's refused or sent again changes nothing.
  claim if fails or (old self).is_same_path(alias.name, alias.path) { identical(self, old self) }
  claim never panics except ["deep recursion"]

  to = @path_id(alias.path) else fail Refusal.unsurveyed
  if not @names.value_at(to).has_report_in(units.everywhere) { fail Refusal.unsurveyed }
  if @path_id(alias.name) is some(from) and from != to and @names.key_at(from) != alias.name {
    fail Refusal.taken
  }

  @join(alias)
}

// Makes the two names stand for one path. If `name` has reports or aliases of its own, they go with
// it, since an acknowledged report must never be hidden.
fn Survey.join(edit self, alias: Alias) {
  claim @has_joined(old self, alias)
  claim if (old @names).has(alias.path) and (old self).is_same_path(alias.name, alias.path) {
    identical(self, old self)
  }

  // A merge adds no entry, so it can't be what makes the tables grow.
  claim if (old @names).has(alias.name) and (old @names).has(alias.path) {
    @names.size == old @names.size
  }

  from = @path_id_or_add(alias.name)
  to = @path_id_or_add(alias.path)
  prove @first_name(alias.name) == @names.key_at(from)
    and @first_name(alias.path) == @names.key_at(to)
  prove (from == to) == (old self).is_same_path(alias.name, alias.path)
  prove if from == to { @has_joined(old self, alias) } by { is_joined_already(self, alias) }

  if from == to { return }

  spec earlier = self
  own = replace(edit @names.value_at(from), Profile.new())
  @names.value_at(to).merge(own)
  @groups.join(from, to)
  proof ids_join_paths(earlier, self, alias, from, to)
  proof joins_from_the_same_start(old self, earlier, self, alias)
}

// Nothing in the stretch is above `height`, and something reaches it unless it's 0.
spec fn Survey.is_tallest(self, path: PathName, stretch: Stretch, height: Height) -> Bool {
  (every spot: Spot {
    if stretch.has(spot) { @height_at(path, spot) <= height }
  }) and (height == 0 or any spot: Spot { stretch.has(spot) and @height_at(path, spot) == height })
}

fn Survey.tallest(self, path: PathName, stretch: Stretch) -> Height {
  claim @is_tallest(path, stretch, result)

  profile = @stored_profile(path) else return 0
  profile.tallest(stretch)
}

fn Survey.clears(self, path: PathName, height: Height) -> Bool {
  @tallest(path, units.everywhere) < height
}

// What's known of a path, which is nothing if nobody has reported on it.
spec fn Survey.profile_or_empty(self, path: PathName) -> Profile {
  @stored_profile(path) else Profile.new()
}

spec fn Survey.is_surveyed(self, path: PathName, hop: Hop) -> Bool {
  any spot: Spot { hop.has(spot) and @is_reported(path, spot) }
}

fn Survey.sight(self, path: PathName, link: Link) -> Answer {
  profile = @stored_profile(path) else return :unsurveyed
  :sight(sight.worst(profile, link) else return :unsurveyed)
}

fn Survey.blockers(self, path: PathName, link: Link) -> Answer {
  profile = @stored_profile(path) else return :unsurveyed
  :blockers(sight.blockers(profile, link) else return :unsurveyed)
}

fn Survey.mast(self, path: PathName, plan: Plan) -> Answer {
  profile = @stored_profile(path) else return :unsurveyed
  if not profile.has_report_in(plan.hop.stretch()) { return :unsurveyed }
  :mast(sight.lowest_mast(profile, plan))
}

pub fn Survey.answer(self, question: Question) -> Answer {
  claim never panics except ["deep recursion"]

  claim if question is :tallest(path, stretch) {
    result is :tallest(height) and @is_tallest(path, stretch, height)
  }

  // A path is called clear exactly when no obstacle on it reaches the height.
  claim if question is :clears(path, height) {
    result is :clears(is_clear) and is_clear == every spot: Spot { @height_at(path, spot) < height }
  }

  claim if question is :sight(path, link) {
    if @is_surveyed(path, link.hop) {
      result is :sight(worst) and sight.is_worst(@profile_or_empty(path), link, worst)
    } else {
      result is :unsurveyed
    }
  }

  claim if question is :blockers(path, link) {
    if @is_surveyed(path, link.hop) {
      result is :blockers(found) and sight.are_blockers(@profile_or_empty(path), link, found)
    } else {
      result is :unsurveyed
    }
  }

  claim if question is :mast(path, plan) {
    if @is_surveyed(path, plan.hop) {
      result is :mast(found) and every mast: Height {
        sight.is_clear(@profile_or_empty(path), plan.link(mast))
          == (found is some(lowest) and lowest <= mast)
      }
    } else {
      result is :unsurveyed
    }
  }

  match question {
    :tallest(path, stretch) => :tallest(@tallest(path, stretch))
    :clears(path, height) => :clears(@clears(path, height))
    :sight(path, link) => @sight(path, link)
    :blockers(path, link) => @blockers(path, link)
    :mast(path, plan) => @mast(path, plan)
  }
}

// ## What a planner can rely on

// A link that's called clear passes above every report in its stretch, with room for the beam.
pub proof fn clear_means_no_report_blocks(survey: Survey, path: PathName, link: Link, spot: Spot) {
  require link.hop.has(spot) and survey.is_reported(path, spot)
  claim if survey.answer(:sight(path, link)) is :sight(worst) and worst.margin > 0 {
    survey.height_at(path, spot).units < link.headroom(spot)
  }
}

// No report raises a link's margin, or makes it unsurveyed again.
pub proof fn no_report_raises_a_margin(
  earlier: Survey,
  later: Survey,
  report: Report,
  path: PathName,
  link: Link,
) {
  require later.has_recorded(earlier, report)
  claim if earlier.answer(:sight(path, link)) is :sight(before) {
    later.answer(:sight(path, link)) is :sight(after) and after.margin <= before.margin
  }
}

// SIGHT says CLEAR at the height that MAST gives, and at no lower one. After NONE, it never does.
pub proof fn mast_is_the_lowest_that_clears(
  survey: Survey,
  path: PathName,
  plan: Plan,
  mast: Height,
) {
  claim (survey.answer(:sight(path, plan.link(mast))) is :sight(worst) and worst.margin > 0)
    == (survey.answer(:mast(path, plan)) is :mast(some(lowest)) and lowest <= mast)
}

// A question gets the same answer by any of a path's names.
pub proof fn any_name_gets_the_same_answer(survey: Survey, a: PathName, b: PathName) {
  require survey.is_same_path(a, b)
  claim every stretch: Stretch {
    survey.answer(:tallest(a, stretch)) == survey.answer(:tallest(b, stretch))
  }

  claim every height: Height {
    survey.answer(:clears(a, height)) == survey.answer(:clears(b, height))
  }

  claim every link: Link {
    survey.answer(:sight(a, link)) == survey.answer(:sight(b, link))
  }

  claim every link: Link {
    survey.answer(:blockers(a, link)) == survey.answer(:blockers(b, link))
  }

  claim every plan: Plan {
    survey.answer(:mast(a, plan)) == survey.answer(:mast(b, plan))
  }
}

// No alias raises a link's margin or makes it unsurveyed, by whichever name it's asked about.
pub proof fn no_alias_raises_a_margin(
  earlier: Survey,
  later: Survey,
  alias: Alias,
  path: PathName,
  link: Link,
) {
  require later.has_joined(earlier, alias)
  claim if earlier.answer(:sight(path, link)) is :sight(before) {
    later.answer(:sight(path, link)) is :sight(after) and after.margin <= before.margin
  }
}

// ## For the proof of `join`

// What `join` does by position is what `has_joined` says by name.
proof fn ids_join_paths(earlier: Survey, later: Survey, alias: Alias, from: NameId, to: NameId) {
  require earlier.path_id(alias.name) == from and earlier.path_id(alias.path) == to and from != to
  require later.names.size == earlier.names.size
  require every id in 0..earlier.names.size {
    first = earlier.groups.first_id(id)
    later.names.key_at(id) == earlier.names.key_at(id)
      and later.groups.first_id(id) == (if first == from { Int(to) } else { first })
      and (id == from
        or id == to
        or identical(later.names.value_at(id), earlier.names.value_at(id)))
  }

  require every spot: Spot {
    a = earlier.names.value_at(from)
    b = earlier.names.value_at(to)
    later.names.value_at(to).height_at(spot) == max(a.height_at(spot), b.height_at(spot))
      and later.names.value_at(to).is_reported(spot) == (a.is_reported(spot) or b.is_reported(spot))
  }

  claim later.has_joined(earlier, alias)

  prove every name: PathName { later.names.position(name) == earlier.names.position(name) }
}

// Adding a name that has no reports changes nothing that `has_joined` looks at.
proof fn joins_from_the_same_start(start: Survey, earlier: Survey, later: Survey, alias: Alias) {
  require later.has_joined(earlier, alias)
  require every name: PathName { earlier.first_name(name) == start.first_name(name) }
  require every name: PathName, spot: Spot {
    earlier.height_at(name, spot) == start.height_at(name, spot)
      and earlier.is_reported(name, spot) == start.is_reported(name, spot)
  }

  claim later.has_joined(start, alias)
}

proof fn is_joined_already(survey: Survey, alias: Alias) {
  require survey.is_same_path(alias.name, alias.path)
  claim survey.has_joined(survey, alias)
}
