// Merges a path that has many names, on a built server with little memory to spare.
import ./built_server { Client, converse, restart_both_ways, start_server, stop_server }

const memory: Setting = "48M"
const long_name: Text = "x".repeat(56)

fn main() {
  server = start_server(memory)
  var crew = Client()
  crew.check([("REPORT mesa 340 26", "OK"), ("REPORT {long_name} 100 0", "OK")])
  crew.check_accepted(260_000, n => "ALIAS a{n} mesa")
  crew.check([("ALIAS mesa {long_name}", "OK")])
  crew.check([("REPORT a1 500 31", "OK"), ("TALLEST {long_name} 0 999", "HEIGHT 31")])
  restart_both_ways(server, memory, _ => {
    converse([
      ("TALLEST {long_name} 0 999", "HEIGHT 31"),
      ("TALLEST a260000 0 499", "HEIGHT 26"),
      ("REPORT lake 100 0", "OK"),
    ])
  })
}
