// Giving a path another name, which merges two paths if that name has reports of its own.
part of survey

// Why an alias wasn't made: its path holds no report, or its name is an alias for another path.
pub type Refusal = unsurveyed | taken

pub fn Survey.add_alias(edit self, alias: Alias) fails Refusal {
  claim match (old self).refusal(alias) {
    none => succeeds and @has_joined(old self, alias)
    some(:unsurveyed) => fails :unsurveyed
    some(:taken) => fails :taken
  }

  // One that's refused or sent again changes nothing.
  claim if fails or (old self).is_same_path(alias.name, alias.path) { identical(self, old self) }
  claim never panics except ["deep recursion"]

  to = @path_id(alias.path) else fail Refusal.unsurveyed
  if not @names.value_at(to).has_report_in(units.everywhere) { fail Refusal.unsurveyed }
  if @path_id(alias.name) is some(from) and from != to and @names.key_at(from) != alias.name {
    fail Refusal.taken
  }

  @join(alias)
}

// Makes the two names stand for one path. If `name` has reports or aliases of its own, they go with
// it, since an acknowledged report must never be hidden.
fn Survey.join(edit self, alias: Alias) {
  claim @has_joined(old self, alias)
  claim if (old @names).has(alias.path) and (old self).is_same_path(alias.name, alias.path) {
    identical(self, old self)
  }

  // A merge adds no entry, so it can't be what makes the tables grow.
  claim if (old @names).has(alias.name) and (old @names).has(alias.path) {
    @names.size == old @names.size
  }

  from = @path_id_or_add(alias.name)
  to = @path_id_or_add(alias.path)
  spec named = self
  if from != to {
    own = replace(edit @names.value_at(from), Profile.new())
    @names.value_at(to).merge(own)
    @groups.join(from, to)
  }

  proof joining_ids_joins_paths(old self, named, self, alias, from, to)
}

// ## What the claims are written in

// Every name that stood for either of the alias's paths now stands for its `path`, which has the
// reports of both. Every other name and path is as it was `earlier`.
pub spec fn Survey.has_joined(self, earlier: Survey, alias: Alias) -> Bool {
  (every name: PathName {
    @first_name(name)
      == earlier.first_name(if earlier.is_same_path(name, alias.name) { alias.path } else { name })
  })
    and every name: PathName, spot: Spot {
      if earlier.is_same_path(name, alias.name) or earlier.is_same_path(name, alias.path) {
        @height_at(name, spot)
            == max(earlier.height_at(alias.name, spot), earlier.height_at(alias.path, spot))
          and @is_reported(name, spot)
            == (earlier.is_reported(alias.name, spot) or earlier.is_reported(alias.path, spot))
      } else {
        @height_at(name, spot) == earlier.height_at(name, spot)
          and @is_reported(name, spot) == earlier.is_reported(name, spot)
      }
    }
}

// Why the alias has to be refused, if it does.
pub spec fn Survey.refusal(self, alias: Alias) -> Refusal? {
  if not any spot: Spot { @is_reported(alias.path, spot) } { return :unsurveyed }
  if @is_same_path(alias.name, alias.path) { return none }
  if @first_name(alias.name) != alias.name { :taken } else { none }
}
