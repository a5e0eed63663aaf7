// The proof that a snapshot loses nothing. The server runs none of this file: the code that really
// saves and loads is `each_row` and `restore`, in ../snapshot.stet.
part of survey

// Loading a snapshot gives back exactly the spots, heights and aliases that were stored.
pub proof fn loads_back(survey: Survey, path: PathName, spot: Spot) {
  claim load_for_proof(survey.rows_for_proof(), survey).height_at(path, spot)
    == survey.height_at(path, spot)
  claim load_for_proof(survey.rows_for_proof(), survey).is_reported(path, spot)
    == survey.is_reported(path, spot)
  claim load_for_proof(survey.rows_for_proof(), survey).first_name(path) == survey.first_name(path)
}

// A row, or an entry in the log, is read from its bytes as it was written.
pub proof fn row_reads_back(row: Entry) { claim bytes.try_decode<Entry>(bytes.encode(row)) == row }

// ## Stand-ins for the engine
// A claim can't reach into the engine, so these call `each_row` and `restore` as it does.

fn Survey.rows_for_proof(self) -> List<Entry> {
  // A snapshot holds each reported spot with its stored height, even if that's 0.
  claim every path: PathName, spot: Spot {
    if @is_reported(path, spot) {
      result.has(report_row(@first_name(path), spot, @height_at(path, spot)))
    }
  }

  // It holds every alias.
  claim every name: PathName {
    @first_name(name) == name or result.has(alias_row(name, @first_name(name)))
  }

  // It makes up no obstacle or alias, and raises no height.
  claim every row in result { @backs(row) }

  var rows = List<Entry>()
  @each_row(row => rows.push(row))
  prove rows.size >= @alias_rows().size
  prove rows[..rows.size - @alias_rows().size] == @report_rows()
  prove rows == @report_rows() + @alias_rows()
  rows
}

// `saved` is any survey that the rows could have come from.
fn load_for_proof(rows: [Entry], saved: Survey) -> Survey {
  claim every row in rows { result.covers(row) }
  claim if every row in rows { saved.backs(row) } { result.is_part_of(saved) }

  var survey = Survey.new()
  for done, row in rows {
    invariant every restored in rows[..done] { survey.covers(restored) }
    invariant if every restored in rows[..done] { saved.backs(restored) } {
      survey.is_part_of(saved)
    }

    spec earlier = survey
    survey.restore(row)
    prove if earlier.is_part_of(saved) and saved.backs(row) { survey.is_part_of(saved) } by {
      stays_part_of(earlier, survey, row, saved)
    }
  }

  survey
}

// ## Terms and lemmas

spec fn Survey.report_rows(self) -> [Entry] {
  claim every row in result { @backs(row) }
  claim every path: PathName, spot: Spot {
    if @is_reported(path, spot) {
      result.has(report_row(@first_name(path), spot, @height_at(path, spot)))
    }
  }

  @names.entry_list().flat_map(
    entry => entry.value.spots(units.everywhere)
      .map(((spot, height)) => report_row(entry.key, spot, height))
  )
}

spec fn Survey.alias_rows(self) -> [Entry] {
  claim every row in result { @backs(row) }
  claim every name: PathName {
    @first_name(name) == name or result.has(alias_row(name, @first_name(name)))
  }

  // What's known of `filter_map` is about each position in the list that it's given.
  rows = range_list(0, @names.size).filter_map(id => @alias_row_at(id))
  prove every id in 0..@names.size {
    if @alias_row_at(range_list(0, @names.size)[id]) is some(row) { rows.has(row) }
  }

  prove every name: PathName {
    @first_name(name) == name or rows.has(alias_row(name, @first_name(name)))
  } by {
    if @names.position(name) is some(id) {
      // The prover only applies a fact to terms that it has seen. So this names the list's item at
      // `id`, which brings in the step above for this name's row.
      prove range_list(0, @names.size)[id] == id
      prove if @first_name(name) != name {
        @alias_row_at(id) is some(row)
          and identical(row, alias_row(name, @first_name(name)))
          and rows.has(row)
      }
    } else {
      prove @first_name(name) == name
    }
  }

  rows
}

// Whether the survey already has all that the row says.
spec fn Survey.covers(self, row: Entry) -> Bool {
  match row.change {
    :report(report) => @is_reported(report.path, report.spot)
      and @height_at(report.path, report.spot) >= report.height
    :alias(alias) => @is_same_path(alias.name, alias.path)
  }
}

// Whether the row is true of the survey, and gives its path's first name.
spec fn Survey.backs(self, row: Entry) -> Bool {
  @covers(row) and match row.change {
    :report(report) => @first_name(report.path) == report.path
    :alias(alias) => @first_name(alias.name) == alias.path
  }
}

// Whether the survey has no spot, height or alias beyond those of `whole`.
spec fn Survey.is_part_of(self, whole: Survey) -> Bool {
  (every name: PathName {
    @first_name(name) == name or @first_name(name) == whole.first_name(name)
  })
    and every path: PathName, spot: Spot {
      @height_at(path, spot) <= whole.height_at(path, spot)
        and (whole.is_reported(path, spot) or not @is_reported(path, spot))
    }
}

proof fn stays_part_of(earlier: Survey, later: Survey, row: Entry, whole: Survey) {
  require earlier.is_part_of(whole) and whole.backs(row)
  require match row.change {
    :report(report) => later.has_recorded(earlier, report)
    :alias(alias) => later.has_joined(earlier, alias)
  }

  claim later.is_part_of(whole)

  prove every name: PathName {
    whole.first_name(whole.first_name(name)) == whole.first_name(name)
  }

  prove every name: PathName {
    whole.first_name(earlier.first_name(name)) == whole.first_name(name)
  }

  prove every a: PathName, b: PathName, spot: Spot {
    if whole.is_same_path(a, b) {
      whole.height_at(a, spot) == whole.height_at(b, spot)
        and whole.is_reported(a, spot) == whole.is_reported(b, spot)
    }
  }
}
