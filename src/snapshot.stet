// How the survey is saved when its log is compacted, and the proof that no height is lost by it.
part of survey

// A snapshot has one report for each spot, so it doesn't depend on how they're held in memory.
pub Survey is state_machine.InRows {
  Row = Report

  fn each_row(self, save: fn(take Report)) {
    for path, profile in @paths {
      for (spot, height) in profile.walk(units.everywhere) { save(Report { path, spot, height }) }
    }
  }

  fn restore(edit self, row: Report) { @record(row) }
}

// The server never calls the rest. They call `each_row` and `restore` as the engine does, so that
// claims can be made about those.

spec fn Survey.rows(self) -> [Report] {
  @paths.entry_list()
    .flat_map(entry => entry.value.spots(units.everywhere)
      .map(((spot, height)) => Report { path: entry.key, spot, height }))
}

fn Survey.snapshot(self) -> List<Report> {
  // A snapshot holds every stored height.
  claim every path: PathName, spot: Spot {
    height = @height_at(path, spot)
    height == 0 or result.has(Report { path, spot, height })
  }

  // That includes each report of height 0, and no spot that has no report.
  claim every path: PathName, spot: Spot {
    if @is_reported(path, spot) {
      result.has(Report { path, spot, height: @height_at(path, spot) })
    }
  }

  claim every row in result { @is_reported(row.path, row.spot) }

  // It makes up no obstacle, and raises none.
  claim every row in result { row.height <= @height_at(row.path, row.spot) }

  var rows = List<Report>()
  @each_row(row => rows.push(row))
  prove rows == @rows()
  rows
}

fn load(rows: [Report]) -> Survey {
  claim every row in rows { result.height_at(row.path, row.spot) >= row.height }
  claim every path: PathName, spot: Spot {
    height = result.height_at(path, spot)
    height == 0 or rows.has(Report { path, spot, height })
  }

  claim every path: PathName, spot: Spot {
    result.is_reported(path, spot) == any row in rows { row.path == path and row.spot == spot }
  }

  var survey = Survey.new()
  for done, row in rows {
    invariant every path: PathName, spot: Spot {
      survey.is_reported(path, spot)
        == any restored in rows[..done] { restored.path == path and restored.spot == spot }
    }

    invariant every restored in rows[..done] {
      survey.height_at(restored.path, restored.spot) >= restored.height
    }

    invariant every path: PathName, spot: Spot {
      height = survey.height_at(path, spot)
      height == 0 or rows.has(Report { path, spot, height })
    }

    survey.restore(row)
  }

  survey
}

// Loading a snapshot gives back exactly the spots and heights that were stored.
pub proof fn loads_back(survey: Survey, path: PathName, spot: Spot) {
  claim load(survey.snapshot()).height_at(path, spot) == survey.height_at(path, spot)
  claim load(survey.snapshot()).is_reported(path, spot) == survey.is_reported(path, spot)
}

// A row, or a report in the log, is read from its bytes as it was written.
pub proof fn row_reads_back(row: Report) {
  claim bytes.try_decode<Report>(bytes.encode(row)) == row
}
