// What the scenes use to talk to the server and to restart it.
import server/scenarios { kill, power_loss, send_sigterm, start, write_bytes }

pub const name_taken = "ERR name: it's already an alias for another path"

// Sends lines on the named connection, which stays open, and returns the replies, if there are any.
pub fn send(connection: Str, lines: Str) -> Text {
  write_bytes(connection, "{lines}\n", 10s).bytes().utf8_lossy().trim_end()
}

// A request, and the reply that it should get.
pub type Exchange = (Text, Text)

// Sends one request at a time, and waits for its reply.
pub fn expect_replies(connection: Str, exchanges: [Exchange]) {
  for (request, reply) in exchanges { expect send(connection, request) == reply }
}

// Sends all the requests together, so that the server can run them as one batch.
pub fn expect_batch(connection: Str, exchanges: [Exchange]) {
  requests = exchanges.map(((request, _)) => request)
  replies = exchanges.map(((_, reply)) => reply)
  expect send(connection, requests.join("\n")) == replies.join("\n")
}

// Sends the requests together, and expects OK for each.
pub fn expect_accepted(connection: Str, requests: [Text]) {
  expect_batch(connection, requests.map(request => (request, Text("OK"))))
}

// The obstacles that many scenes begin with.
pub fn report_mesa() {
  expect_accepted("crew", ["REPORT mesa 340 26", "REPORT mesa 2500 21", "REPORT mesa 4600 14"])
}

// Runs the test once for each kind of restart. SIGTERM leaves a snapshot, and the others leave a
// log to run again.
pub fn restart_each_way() {
  match each(0..3) {
    0 => send_sigterm()
    1 => kill()
    else => power_loss()
  }

  start([])
}
