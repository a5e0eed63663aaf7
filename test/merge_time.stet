// Times merges on the built server, in bulk and beside a million aliases.
import io
import ./built_server { Client, check_time, converse, kill_server, start_server, stop_server }

fn merge_in_time(edit planner: Client, count: Int, limit: Duration, request: fn(Int) -> Text) {
  start = Clock.monotonic()
  planner.check_accepted(count, request)
  check_time("{count} lines like {request(1)}", Clock.monotonic() - start, limit)
}

fn merge_many_paths() {
  server = start_server()
  var client = Client()
  client.check_accepted(100_000, n => "REPORT site-{n} 10 5")
  client.check_accepted(100_000, n => "REPORT link-{n} 20 7")
  merge_in_time(edit client, 100_000, 3s, n => "ALIAS link-{n} site-{n}")

  // Each of these gives all the names so far to the next path.
  merge_in_time(edit client, 99_999, 3s, n => "ALIAS site-{n} site-{n + 1}")
  client.check([("TALLEST link-1 0 15", "HEIGHT 5"), ("TALLEST site-100000 0 99", "HEIGHT 7")])
  stop_server(server)
}

fn merge_into_many_names() {
  first = start_server()
  var client = Client()
  client.check([("REPORT mesa 340 26", "OK")])
  client.check_accepted(1_000_000, n => "ALIAS a{n} mesa")
  client.check_accepted(1000, n => "REPORT p{n} 1 30")
  merge_in_time(edit client, 1000, 2s, n => "ALIAS p{n} mesa")
  kill_server(first)

  start = Clock.monotonic()
  second = start_server()
  converse([("TALLEST mesa 0 1", "HEIGHT 30"), ("TALLEST p1000 2 999", "HEIGHT 26")])
  check_time("a start after a kill", Clock.monotonic() - start, 3s)
  stop_server(second)
}

fn main() {
  merge_many_paths()
  io.remove_tree("data")
  merge_into_many_names()
}
