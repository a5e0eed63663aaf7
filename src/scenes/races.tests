// Crews and planners who act at once.
import concurrency_check
import server/scenarios { power_loss, start }
import ../main { with_server }
import ./histories { check_history, run_client, run_clients }
import ./model { Action, Step, on_ridge }

with scenarios

// Two planners give one name to different paths, while a crew reports by it.
const rival_planners: List<List<Step>> = [
  [:by(:ridge, :report(0, 4)), :alias(:hop, :ridge), :alias(:span, :hop)],
  [:by(:creek, :report(1, 7)), :alias(:hop, :creek), :by(:hop, :clears(5))],
  [:by(:hop, :report(2, 9)), :by(:hop, :report(0, 6)), :by(:span, :sight(9))],
]

test "answers to clients that act at once fit some sequential order" (scripts: [[Action; 4]; 4]) {
  with_server(() => {
    calls = run_clients(scripts.map(script => on_ridge(script)))
    expect calls.all(call => call.result is not none)
    check_history(calls)
  })
}

test "whatever fails, the answers still fit some sequential order" {
  with_server(() => {
    calls = simulate(() => run_clients([
      on_ridge([:report(1, 9), :report(0, 4), :tallest(0, 1)]),
      on_ridge([:report(1, 9), :report(1, 12), :report(1, 3)]),
      on_ridge([:tallest(1, 2), :clears(10), :tallest(0, 2)]),
    ]))

    power_loss()
    start([])
    check_history(calls)
  })
}

test "whatever fails, the answers about links fit some sequential order too" {
  with_server(() => {
    calls = simulate(() => run_clients([
      on_ridge([:report(0, 4), :sight(9), :report(1, 9), :sight(9)]),
      on_ridge([:sight(9), :report(2, 12), :mast]),
      on_ridge([:blockers(9), :sight(9), :blockers(9)]),
    ]))

    power_loss()
    start([])
    check_history(calls)
  })
}

test "aliases that are made at once fit some sequential order" (scripts: [[Step; 4]; 3]) {
  with_server(() => {
    surveyed = run_client("earlier", [:by(:ridge, :report(0, 4)), :by(:creek, :report(1, 7))])
    calls = run_clients(scripts.map(script => copy script[..]))
    expect calls.all(call => call.result is not none)
    check_history(concurrency_check.merge([surveyed, calls]))
  })
}

test "whatever fails, an acknowledged alias is kept, and hides no acknowledged report" {
  with_server(() => {
    calls = simulate(() => run_clients(rival_planners))
    power_loss()
    start([])
    check_history(calls)
  })
}
