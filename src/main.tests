// These tests run the real main on a simulated network, disk and clock.
import server/scenarios { checkpoint, send_sigterm, write_bytes }

with scenarios

fn with_server(scene: fn()) {
  scenarios.run(main, settings: ["--listen", "127.0.0.1:8090"], scene)
}

// Sends lines on the named connection, which stays open, and returns the replies, if there are any.
fn send(connection: Str, lines: Str) -> Text {
  write_bytes(connection, "{lines}\n", 10s).bytes().utf8_lossy().trim_end()
}

test "higher, lower and repeated reports are all acknowledged" {
  with_server(() => {
    for height in ["18.5", "21", "12", "21"] {
      expect send("crew", "REPORT ridge 340 {height}") == "OK"
    }
  })
}

test "a mistyped report is refused, and the connection carries on" {
  with_server(() => {
    expect send("crew", "REPORT ridge 340") == "ERR usage: REPORT path spot height"
    expect send("crew", "REPORT ridge 340 18.5") == "OK"
  })
}

test "a line that isn't a command closes the connection" {
  with_server(() => {
    reply = write_bytes("stranger", "HELLO\nREPORT ridge 340 18.5\n", 1s)
    expect reply.bytes() == "ERR unknown command\n"
    expect reply.is_closed()
  })
}

test "a shutdown doesn't wait for an idle client" {
  with_server(() => {
    expect send("crew", "REPORT ridge 340 18.5") == "OK"
    since = checkpoint()
    send_sigterm()
    expect since.exit_codes() == [0]
    expect checkpoint().at - since.at < 1000
  })
}
