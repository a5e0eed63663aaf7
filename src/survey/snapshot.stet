// How the survey is saved when its log is compacted, and loaded again. proofs/snapshot.stet shows
// that nothing is lost by it.
part of survey

// A snapshot has one report for each spot, and then the aliases, so it doesn't depend on how
// they're held in memory.
pub Survey is state_machine.InRows {
  Row = Entry

  fn each_row(self, save: fn(take Entry)) {
    for path, profile in @names {
      for (spot, height) in profile.walk(units.everywhere) { save(report_row(path, spot, height)) }
    }

    for id in 0..@names.size {
      if @alias_row_at(id) is some(row) { save(row) }
    }
  }

  fn restore(edit self, row: Entry) {
    match row.change {
      :report(report) => @record(report)
      // `add_alias` decides whether to accept a request, but this alias was accepted long ago, and
      // refusing it now would lose a name. `join` never refuses, whichever rows came before.
      :alias(alias) => @join(alias)
    }
  }
}

fn report_row(path: PathName, spot: Spot, height: Height) -> Entry {
  Entry { change: :report(Report { path, spot, height }) }
}

fn alias_row(name: PathName, path: PathName) -> Entry {
  Entry { change: :alias(Alias { name, path }) }
}

// The row for the name at this position, if it's an alias.
fn Survey.alias_row_at(self, id: Int) -> Entry? {
  proved require 0 <= id < @names.size

  first = @groups.climb_to_first_id(NameId(id))
  if first == id { none } else { alias_row(@names.key_at(id), @names.key_at(first)) }
}
