// Taking in a crew's report.
part of survey

// The reported spot has the higher of its two heights, and every other is as it was `earlier`.
pub spec fn Survey.has_recorded(self, earlier: Survey, report: Report) -> Bool {
  (every name: PathName { @first_name(name) == earlier.first_name(name) })
    and every path: PathName, spot: Spot {
      before = earlier.height_at(path, spot)
      is_its_spot = earlier.is_same_path(path, report.path) and spot == report.spot
      @is_reported(path, spot) == (is_its_spot or earlier.is_reported(path, spot))
        and @height_at(path, spot) == if is_its_spot { max(before, report.height) } else { before }
    }
}

pub fn Survey.record(edit self, report: Report) {
  claim @has_recorded(old self, report)

  // A panic here would end the server, and could again whenever the log was loaded.
  claim never panics except ["deep recursion"]

  id = @path_id_or_add(report.path)
  @names.value_at(id).raise(report.spot, report.height)
}
