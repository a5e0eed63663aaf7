// The lemmas behind the claims of `join`, in ../aliases.stet.
part of survey

// What `join` does by position is what `has_joined` says by name.
proof fn ids_join_paths(earlier: Survey, later: Survey, alias: Alias, from: NameId, to: NameId) {
  require earlier.path_id(alias.name) == from and earlier.path_id(alias.path) == to and from != to
  require later.names.size == earlier.names.size
  require every id in 0..earlier.names.size {
    first = earlier.groups.first_id(id)
    later.names.key_at(id) == earlier.names.key_at(id)
      and later.groups.first_id(id) == (if first == from { Int(to) } else { first })
      and (id == from
        or id == to
        or identical(later.names.value_at(id), earlier.names.value_at(id)))
  }

  require every spot: Spot {
    a = earlier.names.value_at(from)
    b = earlier.names.value_at(to)
    later.names.value_at(to).height_at(spot) == max(a.height_at(spot), b.height_at(spot))
      and later.names.value_at(to).is_reported(spot) == (a.is_reported(spot) or b.is_reported(spot))
  }

  claim later.has_joined(earlier, alias)

  prove every name: PathName { later.names.position(name) == earlier.names.position(name) }
}

// Adding a name that has no reports changes nothing that `has_joined` looks at.
proof fn joins_from_the_same_start(start: Survey, earlier: Survey, later: Survey, alias: Alias) {
  require later.has_joined(earlier, alias)
  require every name: PathName { earlier.first_name(name) == start.first_name(name) }
  require every name: PathName, spot: Spot {
    earlier.height_at(name, spot) == start.height_at(name, spot)
      and earlier.is_reported(name, spot) == start.is_reported(name, spot)
  }

  claim later.has_joined(start, alias)
}

proof fn is_joined_already(survey: Survey, alias: Alias) {
  require survey.is_same_path(alias.name, alias.path)
  claim survey.has_joined(survey, alias)
}
