// All that the crews have reported, on every path. This file has the type, the rules that it always
// keeps and the lookup of names. Each thing that can be done with it has a part in survey/.
part survey/reports, survey/aliases, survey/questions, survey/snapshot
part survey/proofs/planners, survey/proofs/join, survey/proofs/snapshot

import bytes
import server/state_machine
import ./changes { Alias, Entry, Report }
import ./link { Hop, Link, Obstacle, Plan }
import ./name_groups { NameGroups, NameId }
import ./profile { Profile }
import ./sight { Blockers, Unsurveyed }
import ./units { Height, PathName, Spot, Stretch }

// `names` has an entry for every name, whether it's an alias or a path's first name. A name's id is
// its entry's position, so none may ever be removed. `groups` says which ids stand for one path.
pub type Survey { names: Map<PathName, Profile> = Map(), groups: NameGroups = NameGroups.new() }
  claim @groups.size() == @names.size

  // Heights are only kept under a path's first name, so an alias hides none.
  claim every id in 0..@names.size { @groups.first_id(id) == id or @names.value_at(id).is_empty() }

  // No obstacle ever looks lower than it did, whichever method changes the survey.
  claim every method {
    every path: PathName, spot: Spot { @height_at(path, spot) >= (old self).height_at(path, spot) }
  }

  // Nor is a report ever forgotten, even one of height 0.
  claim every method {
    every path: PathName, spot: Spot {
      @is_reported(path, spot) or not (old self).is_reported(path, spot)
    }
  }

  // Two names that stand for one path always will.
  claim every method {
    every a: PathName, b: PathName { @is_same_path(a, b) or not (old self).is_same_path(a, b) }
  }

pub fn Survey.new() -> Survey {
  claim every path: PathName, spot: Spot { result.height_at(path, spot) == 0 }
  claim every path: PathName, spot: Spot { not result.is_reported(path, spot) }
  claim every a: PathName, b: PathName { result.is_same_path(a, b) == (a == b) }

  Survey {}
}

// ## What the claims are written in

// The first name of the path that `name` stands for.
pub spec fn Survey.first_name(self, name: PathName) -> read PathName {
  opaque
  id = @names.position(name) else return name
  @names.key_at(@groups.first_id(id))
}

pub spec fn Survey.is_same_path(self, a: PathName, b: PathName) -> Bool {
  @first_name(a) == @first_name(b)
}

// The stored height at a spot, or 0 if nobody has reported one.
pub spec fn Survey.height_at(self, path: PathName, spot: Spot) -> Height {
  profile = @stored_profile(path) else return 0
  profile.height_at(spot)
}

pub spec fn Survey.is_reported(self, path: PathName, spot: Spot) -> Bool {
  profile = @stored_profile(path) else return false
  profile.is_reported(spot)
}

// ## Finding a path by any of its names

// A path's id is that of its first name, whose entry has its heights. An unknown name has none.
fn Survey.path_id(self, path: PathName) -> NameId? {
  @groups.climb_to_first_id(NameId(try @names.position(path)))
}

// Like `path_id`, but an unknown name becomes a path with no reports.
fn Survey.path_id_or_add(edit self, path: PathName) -> NameId {
  claim @path_id(path) == result
  claim if (old @names).has(path) { identical(self, old self) }
  claim every name: PathName {
    (old self).path_id(name) is none or @path_id(name) == (old self).path_id(name)
  }

  claim every name: PathName { @first_name(name) == (old self).first_name(name) }
  claim every name: PathName, spot: Spot {
    @height_at(name, spot) == (old self).height_at(name, spot)
      and @is_reported(name, spot) == (old self).is_reported(name, spot)
  }

  id = NameId(@names.position_or_insert(path, Profile.new()))
  if id == @groups.size() { @groups.add() }
  @groups.climb_to_first_id(id)
}

// A path's heights, unless the name is unknown.
fn Survey.stored_profile(self, path: PathName) -> read Profile? {
  @names.value_at(try @path_id(path))
}
