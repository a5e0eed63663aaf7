// Asks the built server about links with 100,000 reported spots, and times each answer.
import ./built_server { Client, Exchange, check_time, start_server, stop_server }

const spot_count = 100_000
const time_limit = 250ms

// The spots reach almost to 800 km. None is a multiple of 10 meters, so all the ground is bare too.
fn report_all(edit crew: Client) {
  crew.check_in_batches(
    List.filled_by(spot_count, i => ("REPORT ridge {i * 8 + 1} {i % 50}", "OK"))
  )
}

// Other scripts share the machine, so this goes by the fastest of three tries.
fn time_answer(edit planner: Client, question: Text, expected: Text) -> Duration {
  var fastest = forever
  for _ in 0..3 {
    start = Clock.monotonic()
    planner.check([(question, expected)])
    fastest = min(fastest, Clock.monotonic() - start)
  }

  fastest
}

// These answers were worked out separately, in exact fractions.
const worst_blockers: List<Text> = [
  "499993 49 -15274.499",
  "500393 49 -15274.49",
  "499593 49 -15274.489",
  "500793 49 -15274.461",
  "499193 49 -15274.46",
  "501193 49 -15274.413",
  "498793 49 -15274.411",
  "501593 49 -15274.347",
  "498393 49 -15274.344",
  "501993 49 -15274.261",
  "497993 49 -15274.258",
  "502393 49 -15274.156",
  "497593 49 -15274.152",
  "502793 49 -15274.032",
  "497193 49 -15274.027",
  "503193 49 -15273.888",
  "496793 49 -15273.883",
  "503593 49 -15273.725",
  "496393 49 -15273.72",
  "503993 49 -15273.544",
]

const exchanges: List<Exchange> = [
  ("SIGHT ridge 0 0 1000000 0 0.1", "BLOCKED {worst_blockers[0]}"),
  ("BLOCKERS ridge 0 0 1000000 0 0.1", "BLOCKERS {spot_count} {worst_blockers.join(" ")}"),
  ("MAST ridge 0 ? 1000000 ? 0.1", "NONE"),
  ("SIGHT ridge 0 10000 800000 10000 100", "CLEAR 399993 49 524.538"),
  ("BLOCKERS ridge 0 10000 800000 10000 100", "BLOCKERS 0"),
  ("MAST ridge 0 ? 800000 ? 100", "MAST 9475.463"),
]

fn main() {
  server = start_server()
  var client = Client()
  report_all(edit client)
  for (question, expected) in exchanges {
    check_time(question, time_answer(edit client, question, expected), time_limit)
  }

  stop_server(server)
}
