// Reports to the built server until its memory is full. A simulation has no memory limit.
import io
import ./built_server {
  Client, Exchange, Filled, converse, restart_both_ways, start_server, stop_server,
}

const min_reports = 50_000     // A server that's full before this is refusing too soon.
const max_reports = 2_000_000  // These can't all fit.

// Memory can go on one path's tree, a little at a time, or on the map of paths, which doubles.
type Spread = one_path | many_paths

// The path and the spot of the nth report.
fn Spread.place(self, n: Int) -> (Text, Text) {
  match self {
    :one_path => ("ridge", "{n / 1000}.{(n % 1000).zero_pad(3)}")
    :many_paths => (n.zero_pad(64), "340")
  }
}

fn Spread.report(self, n: Int) -> Text {
  (path, spot) = @place(n)
  "REPORT {path} {spot} {height(n)}"
}

// A question about the nth report, and its answer once that's saved.
fn Spread.read_back(self, n: Int) -> Exchange {
  (path, spot) = @place(n)
  ("TALLEST {path} {spot} {spot}", "HEIGHT {height(n)}")
}

fn height(n: Int) -> Int { n % 9999 + 1 }

fn check_heights(spread: Spread, acknowledged: [Int]) {
  var planner = Client()
  planner.check_in_batches(acknowledged.map(n => spread.read_back(n)))
}

// Antennas of height 0 are blocked by every spot, which is more than there's room to list.
fn check_link(spread: Spread, acknowledged: [Int]) {
  (path, _) = spread.place(acknowledged[0])
  count = if spread is :one_path { acknowledged.size } else { 1 }
  var planner = Client()
  replies = planner.ask([
    "SIGHT {path} 0 0 1000000 0 1",
    "BLOCKERS {path} 0 0 1000000 0 1",
    "MAST {path} 0 ? 1000000 ? 1",
  ])
  for i, start in ["BLOCKED ", "BLOCKERS {count} ", "NONE"] {
    if not replies[i].starts_with(start) { panic("a full server said {replies[i]}") }
  }
}

fn check_full_server(spread: Spread) {
  first = start_server(memory: "32M")
  var crew = Client()
  Filled { acknowledged, first_refused } =
    crew.fill_memory(max_reports, n => spread.report(n), n => spread.read_back(n))
  if acknowledged.size < min_reports { panic("only {acknowledged.size} reports were taken") }
  check_heights(spread, acknowledged)
  check_link(spread, acknowledged)

  // A full server can still load its log, save a snapshot and load that, in the same memory.
  restart_both_ways(first, memory: "32M", _ => check_heights(spread, acknowledged))

  // With more memory, it takes the report that it refused, and a resend.
  last = start_server(memory: "128M")
  converse([(spread.report(first_refused), "OK"), spread.read_back(first_refused)])
  converse([(spread.report(acknowledged[0]), "OK")])
  check_heights(spread, acknowledged)
  stop_server(last)
}

fn main() {
  for spread in Spread.all {
    check_full_server(spread)
    io.remove_tree("data")
  }
}
