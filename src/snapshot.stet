// How the survey is saved when its log is compacted, and the proof that no height is lost by it.
part of survey

// A snapshot has one report for each spot, and then the aliases, so it doesn't depend on how
// they're held in memory.
pub Survey is state_machine.InRows {
  Row = Entry

  fn each_row(self, save: fn(take Entry)) {
    for path, profile in @paths {
      for (spot, height) in profile.walk(units.everywhere) { save(report_row(path, spot, height)) }
    }

    for name, path in @aliases.targets { save(alias_row(name, path)) }
  }

  fn restore(edit self, row: Entry) {
    match row.change {
      :report(report) => @record(report)
      :alias(alias) => @join(alias)
    }
  }
}

fn report_row(path: PathName, spot: Spot, height: Height) -> Entry {
  Entry { change: :report(Report { path, spot, height }) }
}

fn alias_row(name: PathName, path: PathName) -> Entry {
  Entry { change: :alias(Alias { name, path }) }
}

// The server never calls the rest. They call `each_row` and `restore` as the engine does, so that
// claims can be made about those.

spec fn Survey.rows(self) -> [Entry] {
  @paths.entry_list().flat_map(
    entry => entry.value.spots(units.everywhere)
      .map(((spot, height)) => report_row(entry.key, spot, height))
  )
}

fn Survey.snapshot(self) -> List<Entry> {
  // A snapshot holds every stored height.
  claim every path: PathName, spot: Spot {
    height = @height_at(path, spot)
    height == 0 or result.has(report_row(path, spot, height))
  }

  // That includes each report of height 0, and no spot that has no report.
  claim every path: PathName, spot: Spot {
    if @is_reported(path, spot) { result.has(report_row(path, spot, @height_at(path, spot))) }
  }

  claim every row in result {
    if row.change is :report(report) { @is_reported(report.path, report.spot) }
  }

  // It makes up no obstacle, and raises none.
  claim every row in result {
    if row.change is :report(report) { report.height <= @height_at(report.path, report.spot) }
  }

  var rows = List<Entry>()
  @each_row(row => rows.push(row))
  prove rows == @rows()
  rows
}

spec fn Survey.covers(self, row: Entry) -> Bool {
  match row.change {
    :report(report) => @height_at(report.path, report.spot) >= report.height
    :alias(alias) => @is_same_path(alias.name, alias.path)
  }
}

spec fn is_about(row: Entry, path: PathName, spot: Spot) -> Bool {
  match row.change {
    :report(report) => report.path == path and report.spot == spot
    :alias(_) => false
  }
}

fn load(rows: [Entry]) -> Survey {
  claim every row in rows { result.covers(row) }

  claim every path: PathName, spot: Spot {
    height = result.height_at(path, spot)
    height == 0 or rows.has(report_row(path, spot, height))
  }

  claim every path: PathName, spot: Spot {
    result.is_reported(path, spot) == any row in rows { is_about(row, path, spot) }
  }

  var survey = Survey.new()
  for done, row in rows {
    invariant every path: PathName, spot: Spot {
      survey.is_reported(path, spot)
        == any restored in rows[..done] { is_about(restored, path, spot) }
    }

    invariant every restored in rows[..done] { survey.covers(restored) }

    invariant every path: PathName, spot: Spot {
      height = survey.height_at(path, spot)
      height == 0 or rows.has(report_row(path, spot, height))
    }

    survey.restore(row)
  }

  survey
}

// Loading a snapshot gives back exactly the spots and heights that were stored.
pub proof fn loads_back(survey: Survey, path: PathName, spot: Spot) {
  claim load(survey.snapshot()).height_at(path, spot) == survey.height_at(path, spot)
  claim load(survey.snapshot()).is_reported(path, spot) == survey.is_reported(path, spot)
}

// A row, or an entry in the log, is read from its bytes as it was written.
pub proof fn row_reads_back(row: Entry) { claim bytes.try_decode<Entry>(bytes.encode(row)) == row }
