// Runs the built server on real sockets and a real disk, with many crews at once.
import tasks
import ./built_server { converse, kill_server, start_server, stop_server }

const crew_count = 200
const spot_count = 2000

// The longest name that's allowed.
const path: Text = "p".repeat(64)

// Every crew reports every spot, and the last crew's heights are the highest.
fn report_all(crew: Int) {
  converse(List.filled_by(spot_count, i => ("REPORT {path} {i * 500} {i + crew}.5", "OK")))
}

fn check_heights() {
  highest = crew_count - 1
  converse(
    List.filled_by(spot_count, i => ("TALLEST {path} 0 {i * 500}", "HEIGHT {i + highest}.5"))
  )
}

fn main() {
  first = start_server()
  _ = tasks.map_index(crew_count, crew => report_all(crew))
  check_heights()
  kill_server(first)

  // This start runs the log again. A crew then resends everything, which changes nothing.
  second = start_server()
  check_heights()
  report_all(0)
  converse([("REPORT {path} 1000000 10000", "OK")])
  stop_server(second)

  // This one loads the snapshot that the shutdown left.
  third = start_server()
  check_heights()
  converse([("TALLEST {path} 0 1000000", "HEIGHT 10000"), ("CLEARS {path} 10000", "NO")])
  stop_server(third)
}
