// All that the crews have reported, on every path.
import bytes { Bytes }
import server/state_machine
import ./profile { Profile }
import ./units { Height, PathName, Spot, Stretch }

pub data Report { path: PathName, spot: Spot, height: Height }
pub Report is Bytes

pub type Question = tallest(PathName, Stretch) | clears(PathName, Height)
pub type Answer = tallest(Height) | clears(Bool)

pub type Survey { paths: Map<PathName, Profile> = Map() }

pub fn Survey.new() -> Survey { Survey {} }

pub fn Survey.record(edit self, report: Report) {
  edit profile = @paths.get_or_insert(report.path, Profile.new())
  profile.raise(report.spot, report.height)
}

fn Survey.tallest(self, path: PathName, stretch: Stretch) -> Height {
  profile = @paths.get(path) else return 0
  profile.tallest(stretch)
}

fn Survey.clears(self, path: PathName, height: Height) -> Bool {
  @tallest(path, Stretch { from: 0, to: units.max_spot }) < height
}

pub fn Survey.answer(self, question: Question) -> Answer {
  match question {
    :tallest(path, stretch) => :tallest(@tallest(path, stretch))
    :clears(path, height) => :clears(@clears(path, height))
  }
}

pub fn Survey.is_raised_by(self, report: Report) -> Bool {
  report.height > @tallest(report.path, Stretch { from: report.spot, to: report.spot })
}

// A snapshot has one report for each spot, so it doesn't depend on how they're held in memory.
pub Survey is state_machine.InRows {
  Row = Report

  fn each_row(self, save: fn(take Report)) {
    for path, profile in @paths {
      profile.each_spot((spot, height) => save(Report { path, spot, height }))
    }
  }

  fn restore(edit self, row: Report) { @record(row) }
}
