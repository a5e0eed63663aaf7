// Runs the built server on real sockets and a real disk, with many crews at once.
import tasks
import ./built_server { converse, restart_both_ways, start_server }

const crew_count = 200
const spot_count = 2000

// The longest name that's allowed.
const path: Text = "p".repeat(64)

// Every crew reports every spot, and the last crew's heights are the highest.
fn report_all(crew: Int) {
  converse(List.filled_by(spot_count, i => ("REPORT {path} {i * 500} {i + crew}.5", "OK")))
}

fn check_heights() {
  highest = crew_count - 1
  converse(
    List.filled_by(spot_count, i => ("TALLEST {path} 0 {i * 500}", "HEIGHT {i + highest}.5"))
  )
}

fn main() {
  server = start_server()
  _ = tasks.map_index(crew_count, crew => report_all(crew))
  check_heights()
  restart_both_ways(server, ending => {
    check_heights()
    match ending {
      :killed => {
        report_all(0)  // A crew resends everything, which changes nothing.
        converse([("REPORT {path} 1000000 10000", "OK")])
      }
      :stopped =>
        converse([("TALLEST {path} 0 1000000", "HEIGHT 10000"), ("CLEARS {path} 10000", "NO")])
    }
  })
}
