// All that the crews have reported, on every path.
import bytes { Bytes }
import server/state_machine
import ./units { Height, PathName, Spot }

pub data Report { path: PathName, spot: Spot, height: Height }
pub Report is Bytes

pub type Survey { heights: Map<(PathName, Spot), Height> = Map() }

pub fn Survey.new() -> Survey { Survey {} }

pub fn Survey.height_at(self, path: PathName, spot: Spot) -> Height {
  @heights.get((path, spot)) else 0
}

pub fn Survey.record(edit self, report: Report) {
  height = max(@height_at(report.path, report.spot), report.height)
  @heights[(report.path, report.spot)] = height
}

// A snapshot has one report for each spot, so it doesn't depend on how they're held in memory.
pub Survey is state_machine.InRows {
  Row = Report

  fn each_row(self, save: fn(take Report)) {
    for (path, spot), height in @heights { save(Report { path, spot, height }) }
  }

  fn restore(edit self, row: Report) { @record(row) }
}
