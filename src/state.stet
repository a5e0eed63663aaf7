// The survey that all connections share, saved as a log of reports and aliases.
import error
import server/state_machine
import ./changes { Entry }
import ./survey { Answer, Question, Refusal, Survey }

// The engine's answer to a report or an alias that it has accepted and saved. The client gets OK.
pub data Recorded {}

pub type Request = state_machine.Call<Entry, Question>
pub type Reply = state_machine.Reply<Recorded, Refusal, Answer>

pub shared port Engine = state_machine.Machine<Survey, Entry, Question, Recorded, Refusal, Answer>

// Loads the survey from `folder`, and keeps it for as long as `serve` runs.
//
// The engine gets no `precheck`, so it logs even a report or an alias that changes nothing. After a
// crash, what's already in memory may not be on the disk, so a resend has to be saved again.
pub fn run(folder: Path, serve: concurrent fn() fails error.Error) {
  state_machine.run(
    Engine,
    folder,
    Survey.new,
    execute: (survey, entry) => {
      // The log runs this for each report, and again after a crash. It's never refused, and
      // leaves its spot with the higher of its two heights and every other as it was.
      claim if entry.change is :report(report) {
        succeeds and survey.has_recorded(old survey, report)
      }

      // An alias joins its two paths, unless there's a reason to refuse it.
      claim if entry.change is :alias(alias) {
        match (old survey).refusal(alias) {
          none => succeeds and survey.has_joined(old survey, alias)
          some(:unsurveyed) => (fails :unsurveyed) and identical(survey, old survey)
          some(:taken) => (fails :taken) and identical(survey, old survey)
        }
      }

      match entry.change {
        :report(report) => survey.record(report)
        :alias(alias) => survey.add_alias(alias)
      }

      Recorded {}
    },
    look_up: Survey.answer,
    serve: serve,
  )
}
