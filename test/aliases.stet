// Merges two large paths on the built server, and then makes aliases until its memory is full.
import ./built_server { Client, converse, restart_both_ways, start_server, stop_server }

const batch_size = 1000
const spot_count = 360_000     // These fit in the server's memory, but half as many again don't.
const min_aliases = 5_000      // A server that's full before this is refusing too soon.
const max_aliases = 1_000_000  // These can't all fit.

// The longest names that are allowed.
const path: Text = "p".repeat(64)
fn alias(n: Int) -> Text { n.zero_pad(64) }

// The two names get every other spot.
fn merge_large_paths() {
  var crew = Client()
  for first in 0..spot_count by batch_size {
    crew.check(List.filled_by(batch_size, i => {
      ("REPORT {if i % 2 == 0 { path[..] } else { "hop" }} {first + i} {i % 2 + 1}", "OK")
    }))
  }

  crew.check([("TALLEST {path} 0 1000000", "HEIGHT 1"), ("ALIAS hop {path}", "OK")])
}

// Returns how many aliases were acknowledged before the first that's told to retry.
fn fill() -> Int {
  var planner = Client()
  for first in 0..max_aliases by batch_size {
    replies = planner.ask(List.filled_by(batch_size, i => "ALIAS {alias(first + i)} hop"))
    refused = replies.find_where(reply => reply != "OK") else continue
    if replies[refused] != "RETRY unavailable" { panic("an alias got {replies[refused]}") }
    return first + refused
  }

  panic("the server's memory never filled")
}

fn check_names(count: Int) {
  var planner = Client()
  exchanges = List.filled_by(count, n => ("TALLEST {alias(n)} {n} {n}", "HEIGHT {n % 2 + 1}"))
  for batch in exchanges.chunks(batch_size) { planner.check(batch) }

  // Antennas of height 0 are blocked by every spot.
  for reply in planner.ask([path, "hop"].map(name => "BLOCKERS {name} 0 0 1000000 0 1")) {
    if not reply.starts_with("BLOCKERS {spot_count} ") { panic("the merged path has {reply}") }
  }
}

fn main() {
  first = start_server(memory: "32M")
  merge_large_paths()
  count = fill()
  if count < min_aliases { panic("only {count} aliases were taken") }
  check_names(count)
  restart_both_ways(first, memory: "32M", _ => check_names(count))

  // With more memory, it takes the alias that it refused.
  last = start_server(memory: "128M")
  converse([("ALIAS {alias(count)} hop", "OK")])
  check_names(count + 1)
  stop_server(last)
}
