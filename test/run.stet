// Runs the built server on real sockets and a real disk, with many crews at once. The test runner
// sets PROGRAM and PORT, and starts this in an empty folder.
import exec
import net
import settings
import streams
import tasks

const crew_count = 200
const spot_count = 2000

// The longest name that's allowed.
const path: Text = "p".repeat(64)

fn start_server(port: net.Port) -> exec.Child {
  program = Env.get("PROGRAM") else panic("PROGRAM isn't set")
  command = exec.any_program(program, ["--listen", "127.0.0.1:{port}"])
  :started(server) = exec.start(command, exec.Start { output: :pipe, error: :inherit })
    else panic("the server didn't start")
  if Exec.stream(server, :output)?.next() is none { panic("the server didn't listen") }
  server
}

fn stop_server(server: exec.Child) {
  if exec.stop(server, :term, 30s) is not :exited(0) { panic("the server didn't stop cleanly") }
}

// Sends all the requests on a new connection, and then checks each reply.
fn converse(port: net.Port, exchanges: [(Text, Text)]) {
  connection = net.connect("127.0.0.1", port)
  connection.add(exchanges.map(((request, _)) => "{request}\n").join(""))

  var replies = streams.LineReader.new(1024)
  for (request, expected) in exchanges {
    if not connection.next_line(edit replies) { panic("{request} got no reply") }
    reply = replies.line().utf8_lossy()
    if reply != expected { panic("{request} got {reply}, and not {expected}") }
  }
}

// Every crew reports every spot, and the last crew's heights are the highest.
fn report_all(port: net.Port, crew: Int) {
  converse(port, List.filled_by(spot_count, i => ("REPORT {path} {i * 500} {i + crew}.5", "OK")))
}

fn check_heights(port: net.Port) {
  highest = crew_count - 1
  converse(
    port,
    List.filled_by(spot_count, i => ("TALLEST {path} 0 {i * 500}", "HEIGHT {i + highest}.5")),
  )
}

fn main() {
  port = settings.port("PORT") else panic("PORT isn't set")
  first = start_server(port)
  _ = tasks.map_index(crew_count, crew => report_all(port, crew))
  check_heights(port)
  _ = exec.stop(first, :kill, 10s)

  // This start runs the log again. A crew then resends everything, which changes nothing.
  second = start_server(port)
  check_heights(port)
  report_all(port, 0)
  converse(port, [("REPORT {path} 1000000 10000", "OK")])
  stop_server(second)

  // This one loads the snapshot that the shutdown left.
  third = start_server(port)
  check_heights(port)
  converse(port, [("TALLEST {path} 0 1000000", "HEIGHT 10000"), ("CLEARS {path} 10000", "NO")])
  stop_server(third)
}
