// What the scenes use to talk to the server and to restart it.
import server/scenarios { kill, power_loss, send_sigterm, start, write_bytes }

pub const name_taken = "ERR name: it's already an alias for another path"

// Sends lines on the named connection, which stays open, and returns the replies, if there are any.
pub fn send(connection: Str, lines: Str) -> Text {
  write_bytes(connection, "{lines}\n", 10s).bytes().utf8_lossy().trim_end()
}

// Sends each request once the one before it has had its reply.
pub fn expect_replies(connection: Str, exchanges: [(Str, Str)]) {
  for (request, reply) in exchanges { expect send(connection, request) == reply }
}

// The obstacles that many scenes begin with.
pub fn report_mesa() {
  expect send("crew", "REPORT mesa 340 26\nREPORT mesa 2500 21\nREPORT mesa 4600 14")
    == "OK\nOK\nOK"
}

// Runs the test once for each kind of restart. SIGTERM leaves a snapshot, and the others leave a
// log to run again.
pub fn restart_each_way() {
  match each(0..3) {
    0 => send_sigterm()
    1 => kill()
    else => power_loss()
  }

  start([])
}
