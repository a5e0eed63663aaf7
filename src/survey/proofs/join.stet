// The lemmas behind the claims of `join`, in ../aliases.stet.
part of survey

// What `join` does by id is what `has_joined` says by name. It's given the survey as `start`, which
// becomes `named` once both names have entries, and `joined` in the end.
proof fn joining_ids_joins_paths(
  start: Survey,
  named: Survey,
  joined: Survey,
  alias: Alias,
  from: NameId,
  to: NameId,
) {
  require named.looks_like(start)
  require named.path_id(alias.name) == from and named.path_id(alias.path) == to
  require if from == to { identical(joined, named) } else { joined.has_merged(named, from, to) }
  claim joined.has_joined(start, alias)
  claim (from == to) == start.is_same_path(alias.name, alias.path)

  if from != to { merging_joins_paths(named, joined, alias, from, to) }
  joins_from_the_same_start(start, named, joined, alias)
}

// Whether every name has the same path and reports as in `other`, though one may lack an entry.
spec fn Survey.looks_like(self, other: Survey) -> Bool {
  (every name: PathName { @first_name(name) == other.first_name(name) })
    and every name: PathName, spot: Spot {
      @height_at(name, spot) == other.height_at(name, spot)
        and @is_reported(name, spot) == other.is_reported(name, spot)
    }
}

// Whether the path `to` has taken over the names and reports that `from` had `earlier`.
spec fn Survey.has_merged(self, earlier: Survey, from: NameId, to: NameId) -> Bool {
  from < @names.size
    and to < @names.size
    and @names.size == earlier.names.size
    and (every id in 0..earlier.names.size {
      first = earlier.groups.first_id(id)
      @names.key_at(id) == earlier.names.key_at(id)
        and @groups.first_id(id) == (if first == from { Int(to) } else { first })
        and (id == from or id == to or identical(@names.value_at(id), earlier.names.value_at(id)))
    })
    and every spot: Spot {
      a = earlier.names.value_at(from)
      b = earlier.names.value_at(to)
      @names.value_at(to).height_at(spot) == max(a.height_at(spot), b.height_at(spot))
        and @names.value_at(to).is_reported(spot) == (a.is_reported(spot) or b.is_reported(spot))
    }
}

proof fn merging_joins_paths(
  earlier: Survey,
  later: Survey,
  alias: Alias,
  from: NameId,
  to: NameId,
) {
  require earlier.path_id(alias.name) == from and earlier.path_id(alias.path) == to and from != to
  require later.has_merged(earlier, from, to)
  claim later.has_joined(earlier, alias)

  prove every name: PathName { later.names.position(name) == earlier.names.position(name) }
}

// Adding a name that has no reports changes nothing that `has_joined` looks at.
proof fn joins_from_the_same_start(start: Survey, earlier: Survey, later: Survey, alias: Alias) {
  require later.has_joined(earlier, alias) and earlier.looks_like(start)
  claim later.has_joined(start, alias)
}
