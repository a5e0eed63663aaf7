// Clients that are cut off, for taking too long or for speaking another protocol.
import server/scenarios { set_disk_fault, wait, write_bytes, write_bytes_until }
import ../main { with_server }
import ./helpers { send }

with scenarios

// The start of a TLS ClientHello.
const tls_hello: List<u8> = [0x16, 3, 1, 0, 200, 1, 0, 0, 196, 3, 3]

// Expects the connection to stay open until just before `limit`, and then close with no message.
fn expect_closed_after(connection: Str, limit: Duration) {
  wait(limit - 2s)
  expect not write_bytes(connection, "", 1s).is_closed()

  last = write_bytes(connection, "", 2s)
  expect last.is_closed() and last.bytes().is_empty()
}

test "a connection is closed after 30 minutes of silence" {
  with_server(() => {
    _ = write_bytes("crew", each("", "\n", "REPORT a 1 5\n", "REPORT a x 5\n"), 100ms)
    expect_closed_after("crew", 30m)
  })
}

test "each line gives a crew another 30 minutes" {
  with_server(() => {
    expect send("crew", "REPORT a 1 5") == "OK"
    wait(29m)
    expect send("crew", "REPORT a 1 6") == "OK"
    expect_closed_after("crew", 30m)
  })
}

test "a connection is closed after a minute in the middle of a line, which is dropped" {
  with_server(() => {
    _ = write_bytes("crew", "{each("", "\n", "REPORT a 1 5\n")}REPORT a 2 18", 100ms)
    expect_closed_after("crew", 1m)
    expect send("planner", "TALLEST a 2 2") == "HEIGHT 0"
  })
}

test "a client that reads no replies for a minute is cut off, and holds nobody up meanwhile" {
  with_server(() => {
    // The slow disk holds the replies back until the crew has stopped reading. They're far more
    // than the network holds, so the server has to wait before it gets to the last line.
    expect send("crew", "CLEARS a 1") == "YES"
    set_disk_fault(:slow(500ms))
    backlog = "REPORT a 0 1\n" + "REPORT\n".repeat(5000) + "REPORT a 1 5\n"
    expect write_bytes("crew", backlog, 100ms).bytes().is_empty()

    pause = each(58s, 62s)
    wait(pause)
    expect send("planner", "TALLEST a 1 1") == "HEIGHT 0"

    rest = write_bytes_until("crew", "", 10s, so_far => so_far.bytes().ends_with("OK\n"))
    expect rest.is_closed() == (pause > 1m)
    expect send("planner", "TALLEST a 1 1") == if pause > 1m { "HEIGHT 0" } else { "HEIGHT 5" }
  })
}

test "a connection that begins as HTTP or TLS is closed with no reply, and reports nothing" {
  with_server(() => {
    opening: List<u8> = each(
      concat(["POST / HTTP/1.1\r\nHost: 127.0.0.1:8090\r\n\r\n"]),
      concat(["REPORT /a HTTP/1.1\r\n"]),  // This is an HTTP method too.
      concat(["POST /{"a".repeat(2000)} HTTP/1.1\r\n\r\n"]),
      tls_hello,
    )
    reply = write_bytes("browser", concat([opening, "\nREPORT a 1 5\n"]), 1s)
    expect reply.is_closed() and reply.bytes().is_empty()
    expect send("planner", "TALLEST a 1 1") == "HEIGHT 0"
  })
}

// The line is over its limit before the part that shows it to be HTTP has arrived.
test "a web page can't send reports behind a very long URL" {
  with_server(() => {
    request = "POST /{"a".repeat(200_000)} HTTP/1.1\r\n\r\n\nREPORT a 1 5\n"
    reply = write_bytes("browser", request, 1s)
    expect reply.is_closed() and reply.bytes() == "ERR line too long\n"
    expect send("planner", "TALLEST a 1 1") == "HEIGHT 0"
  })
}
