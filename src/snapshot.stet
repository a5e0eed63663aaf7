// How the survey is saved when its log is compacted, and the proof that nothing is lost by it.
part of survey

// A snapshot has one report for each spot, and then the aliases, so it doesn't depend on how
// they're held in memory.
pub Survey is state_machine.InRows {
  Row = Entry

  fn each_row(self, save: fn(take Entry)) {
    for path, profile in @names {
      for (spot, height) in profile.walk(units.everywhere) { save(report_row(path, spot, height)) }
    }

    for id in 0..@names.size {
      if @alias_row_at(id) is some(row) { save(row) }
    }
  }

  fn restore(edit self, row: Entry) {
    match row.change {
      :report(report) => @record(report)
      :alias(alias) => @join(alias)
    }
  }
}

fn report_row(path: PathName, spot: Spot, height: Height) -> Entry {
  Entry { change: :report(Report { path, spot, height }) }
}

fn alias_row(name: PathName, path: PathName) -> Entry {
  Entry { change: :alias(Alias { name, path }) }
}

// The row for the name at this position, if it's an alias.
fn Survey.alias_row_at(self, id: Int) -> Entry? {
  proved require 0 <= id < @names.size

  first = @groups.climb_to_first_id(NameId(id))
  if first == id { none } else { alias_row(@names.key_at(id), @names.key_at(first)) }
}

// The server never calls the rest. They call `each_row` and `restore` as the engine does, so that
// claims can be made about those.

spec fn Survey.report_rows(self) -> [Entry] {
  claim every row in result { @backs(row) }
  claim every path: PathName, spot: Spot {
    if @is_reported(path, spot) {
      result.has(report_row(@first_name(path), spot, @height_at(path, spot)))
    }
  }

  @names.entry_list().flat_map(
    entry => entry.value.spots(units.everywhere)
      .map(((spot, height)) => report_row(entry.key, spot, height))
  )
}

spec fn Survey.alias_rows(self) -> [Entry] {
  claim every row in result { @backs(row) }
  claim every name: PathName {
    @first_name(name) == name or result.has(alias_row(name, @first_name(name)))
  }

  rows = range_list(0, @names.size).filter_map(id => @alias_row_at(id))
  prove every id in 0..@names.size {
    if @alias_row_at(range_list(0, @names.size)[id]) is some(row) { rows.has(row) }
  }

  prove every name: PathName {
    @first_name(name) == name or rows.has(alias_row(name, @first_name(name)))
  } by {
    if @names.position(name) is some(id) {
      prove range_list(0, @names.size)[id] == id
      prove if @first_name(name) != name {
        @alias_row_at(id) is some(row)
          and identical(row, alias_row(name, @first_name(name)))
          and rows.has(row)
      }
    } else {
      prove @first_name(name) == name
    }
  }

  rows
}

// Whether the survey already has all that the row says.
spec fn Survey.covers(self, row: Entry) -> Bool {
  match row.change {
    :report(report) => @is_reported(report.path, report.spot)
      and @height_at(report.path, report.spot) >= report.height
    :alias(alias) => @is_same_path(alias.name, alias.path)
  }
}

// Whether the row is true of the survey, and gives its path's first name.
spec fn Survey.backs(self, row: Entry) -> Bool {
  @covers(row) and match row.change {
    :report(report) => @first_name(report.path) == report.path
    :alias(alias) => @first_name(alias.name) == alias.path
  }
}

fn Survey.snapshot(self) -> List<Entry> {
  // A snapshot holds each reported spot with its stored height, even if that's 0.
  claim every path: PathName, spot: Spot {
    if @is_reported(path, spot) {
      result.has(report_row(@first_name(path), spot, @height_at(path, spot)))
    }
  }

  // It holds every alias.
  claim every name: PathName {
    @first_name(name) == name or result.has(alias_row(name, @first_name(name)))
  }

  // It makes up no obstacle or alias, and raises no height.
  claim every row in result { @backs(row) }

  var rows = List<Entry>()
  @each_row(row => rows.push(row))
  prove rows.size >= @alias_rows().size
  prove rows[..rows.size - @alias_rows().size] == @report_rows()
  prove rows == @report_rows() + @alias_rows()
  rows
}

// Whether the survey has no spot, height or alias beyond those of `whole`.
spec fn Survey.is_part_of(self, whole: Survey) -> Bool {
  (every name: PathName {
    @first_name(name) == name or @first_name(name) == whole.first_name(name)
  })
    and every path: PathName, spot: Spot {
      @height_at(path, spot) <= whole.height_at(path, spot)
        and (whole.is_reported(path, spot) or not @is_reported(path, spot))
    }
}

proof fn stays_part_of(earlier: Survey, later: Survey, row: Entry, whole: Survey) {
  require earlier.is_part_of(whole) and whole.backs(row)
  require match row.change {
    :report(report) => later.has_recorded(earlier, report)
    :alias(alias) => later.has_joined(earlier, alias)
  }

  claim later.is_part_of(whole)

  prove every name: PathName {
    whole.first_name(whole.first_name(name)) == whole.first_name(name)
  }

  prove every name: PathName {
    whole.first_name(earlier.first_name(name)) == whole.first_name(name)
  }

  prove every a: PathName, b: PathName, spot: Spot {
    if whole.is_same_path(a, b) {
      whole.height_at(a, spot) == whole.height_at(b, spot)
        and whole.is_reported(a, spot) == whole.is_reported(b, spot)
    }
  }
}

// `saved` is any survey that the rows could have come from.
fn load(rows: [Entry], saved: Survey) -> Survey {
  claim every row in rows { result.covers(row) }
  claim if every row in rows { saved.backs(row) } { result.is_part_of(saved) }

  var survey = Survey.new()
  for done, row in rows {
    invariant every restored in rows[..done] { survey.covers(restored) }
    invariant if every restored in rows[..done] { saved.backs(restored) } {
      survey.is_part_of(saved)
    }

    spec earlier = survey
    survey.restore(row)
    prove if earlier.is_part_of(saved) and saved.backs(row) { survey.is_part_of(saved) } by {
      stays_part_of(earlier, survey, row, saved)
    }
  }

  survey
}

// Loading a snapshot gives back exactly the spots, heights and aliases that were stored.
pub proof fn loads_back(survey: Survey, path: PathName, spot: Spot) {
  claim load(survey.snapshot(), survey).height_at(path, spot) == survey.height_at(path, spot)
  claim load(survey.snapshot(), survey).is_reported(path, spot) == survey.is_reported(path, spot)
  claim load(survey.snapshot(), survey).first_name(path) == survey.first_name(path)
}

// A row, or an entry in the log, is read from its bytes as it was written.
pub proof fn row_reads_back(row: Entry) { claim bytes.try_decode<Entry>(bytes.encode(row)) == row }
