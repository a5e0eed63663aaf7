// Merges two large paths on the built server, and then makes aliases until its memory is full.
import ./built_server {
  Client, Exchange, Filled, converse, restart_both_ways, start_server, stop_server,
}

const spot_count = 360_000     // These fit in the server's memory, but half as many again don't.
const min_aliases = 5_000      // A server that's full before this is refusing too soon.
const max_aliases = 1_000_000  // These can't all fit.

// The longest names that are allowed.
const path: Text = "p".repeat(64)
fn alias(n: Int) -> Text { n.zero_pad(64) }

fn alias_request(n: Int) -> Text { "ALIAS {alias(n)} hop" }

// A question by the nth alias, and its answer once that's saved.
fn read_back(n: Int) -> Exchange { ("TALLEST {alias(n)} {n} {n}", "HEIGHT {n % 2 + 1}") }

// The two names get every other spot.
fn merge_large_paths() {
  var crew = Client()
  crew.check_in_batches(List.filled_by(spot_count, spot => {
    ("REPORT {if spot % 2 == 0 { path[..] } else { "hop" }} {spot} {spot % 2 + 1}", "OK")
  }))

  crew.check([("TALLEST {path} 0 1000000", "HEIGHT 1"), ("ALIAS hop {path}", "OK")])
}

fn check_names(acknowledged: [Int]) {
  var planner = Client()
  planner.check_in_batches(acknowledged.map(read_back))

  // Antennas of height 0 are blocked by every spot.
  for reply in planner.ask([path, "hop"].map(name => "BLOCKERS {name} 0 0 1000000 0 1")) {
    if not reply.starts_with("BLOCKERS {spot_count} ") { panic("the merged path has {reply}") }
  }
}

fn main() {
  first = start_server(memory: "32M")
  merge_large_paths()
  var planner = Client()
  Filled { acknowledged, first_refused } =
    planner.fill_memory(max_aliases, alias_request, read_back)
  if first_refused < min_aliases { panic("only {first_refused} aliases were taken") }
  check_names(acknowledged)
  restart_both_ways(first, memory: "32M", _ => check_names(acknowledged))

  // With more memory, it takes the alias that it refused.
  last = start_server(memory: "128M")
  converse([(alias_request(first_refused), "OK")])
  check_names(acknowledged + [first_refused])
  stop_server(last)
}
