// Reports to the built server until its memory is full. A simulation has no memory limit.
import io
import ./built_server { Client, converse, restart_both_ways, start_server, stop_server }

const batch_size = 1000
const min_reports = 50_000     // A server that's full before this is refusing too soon.
const max_reports = 2_000_000  // These can't all fit.

// Memory can go on one path's tree, a little at a time, or on the map of paths, which doubles.
type Spread = one_path | many_paths

// The path and the spot of the nth report.
fn Spread.place(self, n: Int) -> (Text, Text) {
  match self {
    :one_path => ("ridge", "{n / 1000}.{(n % 1000).zero_pad(3)}")
    :many_paths => (n.zero_pad(64), "340")
  }
}

fn Spread.report(self, n: Int) -> Text {
  (path, spot) = @place(n)
  "REPORT {path} {spot} {height(n)}"
}

// A question about the nth report, and its answer once that's saved.
fn Spread.read_back(self, n: Int) -> (Text, Text) {
  (path, spot) = @place(n)
  ("TALLEST {path} {spot} {spot}", "HEIGHT {height(n)}")
}

fn height(n: Int) -> Int { n % 9999 + 1 }

type Filled { acknowledged: List<Int>, refused: Int }

// Reports until a whole batch is told to retry. Questions have to work throughout.
fn fill(spread: Spread) -> Filled {
  var crew = Client(), acknowledged = List<Int>()
  for first in 0..max_reports by batch_size {
    replies = crew.ask(List.filled_by(batch_size, i => spread.report(first + i)))
    for i, reply in replies {
      match reply {
        "OK" => acknowledged.push(first + i)
        "RETRY unavailable" => {}
        else => panic("{spread.report(first + i)} got {reply}")
      }
    }

    latest = acknowledged.last() else panic("no report was acknowledged")
    crew.check([spread.read_back(latest)])
    if latest < first { return Filled { acknowledged, refused: first } }
  }

  panic("the server's memory never filled")
}

fn check_heights(spread: Spread, acknowledged: [Int]) {
  var planner = Client()
  for batch in acknowledged.chunks(batch_size) {
    planner.check(batch.map(n => spread.read_back(n)))
  }
}

// Antennas of height 0 are blocked by every spot, which is more than there's room to list.
fn check_link(spread: Spread, acknowledged: [Int]) {
  (path, _) = spread.place(acknowledged[0])
  count = if spread is :one_path { acknowledged.size } else { 1 }
  var planner = Client()
  replies = planner.ask([
    "SIGHT {path} 0 0 1000000 0 1",
    "BLOCKERS {path} 0 0 1000000 0 1",
    "MAST {path} 0 ? 1000000 ? 1",
  ])
  for i, start in ["BLOCKED ", "BLOCKERS {count} ", "NONE"] {
    if not replies[i].starts_with(start) { panic("a full server said {replies[i]}") }
  }
}

fn check_full_server(spread: Spread) {
  first = start_server(memory: "32M")
  Filled { acknowledged, refused } = fill(spread)
  if acknowledged.size < min_reports { panic("only {acknowledged.size} reports were taken") }
  check_heights(spread, acknowledged)
  check_link(spread, acknowledged)

  // A full server can still load its log, save a snapshot and load that, in the same memory.
  restart_both_ways(first, memory: "32M", _ => check_heights(spread, acknowledged))

  // With more memory, it takes the report that it refused, and a resend.
  last = start_server(memory: "128M")
  converse([(spread.report(refused), "OK"), spread.read_back(refused)])
  converse([(spread.report(acknowledged[0]), "OK")])
  check_heights(spread, acknowledged)
  stop_server(last)
}

fn main() {
  for spread in Spread.all {
    check_full_server(spread)
    io.remove_tree("data")
  }
}
