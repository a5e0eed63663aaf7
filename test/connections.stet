// Opens connections to the built server until it has no room for another.
import tasks
import ./built_server { Client, start_server, stop_server }

// A server with 32 MB has room for about 64.
const min_connections = 32
const max_connections = 200

// Returns a client whose report was acknowledged, or none if it was turned away.
fn report_from_new_client(spot: Int) -> Client? {
  var client = Client()
  reply = client.ask(["REPORT ridge {spot} 5"])[0]
  if reply == "RETRY too many connections" { return none }
  if reply != "OK" { panic("a new client got {reply}") }
  client
}

fn main() {
  server = start_server(memory: "32M")
  var clients = List<Client>()
  while report_from_new_client(clients.size) is some(client) {
    clients.push(client)
    if clients.size > max_connections { panic("no client was turned away") }
  }

  if clients.size < min_connections { panic("only {clients.size} clients were let in") }

  // Nobody has lost their place, and the report that was turned away wasn't run.
  refused_spot = clients.size
  for edit client in clients {
    client.check([("TALLEST ridge {refused_spot} {refused_spot}", "HEIGHT 0")])
  }

  // Once one client has left, and the server has seen that, the report can be sent again.
  _ = clients.pop()
  var tries = 0
  while report_from_new_client(refused_spot) is none {
    tries += 1
    if tries == 100 { panic("a place that was given up stayed taken") }
    _ = tasks.sleep(100ms)
  }

  clients[0].check([("TALLEST ridge {refused_spot} {refused_spot}", "HEIGHT 5")])
  stop_server(server)
}
