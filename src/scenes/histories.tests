// Runs clients that act at once, and checks the history of their calls against the model.
import concurrency_check
import tasks
import server/scenarios { close }
import ./helpers { send }
import ./model { Model, Step, audit_steps }

pub type Call = concurrency_check.Call<Step, Text>

// A call that gets no reply, or is told to retry, may or may not have taken effect.
pub fn run_client(name: Str, steps: [Step]) -> List<Call> {
  timing = concurrency_check.Timing { gaps: [0s, 1ms, 150ms] }
  steps.map(step => concurrency_check.call_or_unknown(step, timing, sent => {
    // A simulation may cancel this task, and a scene can't go on once one of its steps is canceled.
    reply = tasks.uncanceled(forever, () => send(name, sent.line()))
    if reply.is_empty() or reply.starts_with("RETRY") {
      close(name)
      return none
    }

    reply
  }))
}

pub fn run_clients(scripts: [List<Step>]) -> List<Call> {
  concurrency_check.merge(tasks.map_index(scripts.size, i => run_client("client-{i}", scripts[i])))
}

// Reads every spot back, and expects that some sequential order explains the whole history.
pub fn check_history(take calls: List<Call>) {
  last_calls = run_client("auditor", audit_steps())
  expect last_calls.all(call => call.result is not none)

  violation = concurrency_check.find_violation(
    Model {},
    concurrency_check.merge([calls, last_calls]),
    (so_far, call) => call.result == so_far.reply(call.request),
  )
  expect violation is none
}
