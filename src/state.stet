// The survey that all connections share, saved as a log of reports.
import error
import server/state_machine
import ./survey { Answer, Question, Report, Survey }

pub data Recorded {}

// The report is no higher than what's stored, so there's nothing to save.
pub data AlreadyKnown {}

pub type Request = state_machine.Call<Report, Question>
pub type Reply = state_machine.Reply<Recorded, AlreadyKnown, Answer>

pub shared port Engine =
  state_machine.Machine<Survey, Report, Question, Recorded, AlreadyKnown, Answer>

// Keeps resent reports out of the log. The engine holds back this refusal until the report that
// made it so is on disk, so it's as good as an acknowledgment.
fn refuse_if_known(survey: Survey, report: Report) fails AlreadyKnown {
  // A report is skipped exactly when a height at least as great is stored at its spot.
  claim fails == (survey.height_at(report.path, report.spot) >= report.height)
  claim never panics except ["deep recursion"]

  if not survey.is_raised_by(report) { fail AlreadyKnown {} }
}

// Loads the survey from `folder`, and keeps it for as long as `serve` runs.
pub fn run(folder: Path, serve: concurrent fn() fails error.Error) {
  state_machine.run(
    Engine,
    folder,
    Survey.new,
    execute: (survey, report) => {
      // The log runs this for each new report, and again after a crash. It's never refused, and
      // leaves its spot with the higher of its two heights and every other as it was.
      claim succeeds and survey.has_recorded(old survey, report)

      survey.record(report)
      Recorded {}
    },
    look_up: Survey.answer,
    serve: serve,
    precheck: refuse_if_known,
  )
}
