// How a connection's input is split into lines and batches, and what a bad line does.
import server/scenarios { close, set_disk_fault, wait, write_bytes, write_bytes_until }
import ../main { with_server }
import ./helpers { expect_batch, send }

with scenarios

test "a mistyped report is refused, and the connection carries on" {
  with_server(() => {
    expect send("crew", "REPORT ridge 340") == "ERR usage: REPORT path spot height"
    expect send("crew", "REPORT ridge 340 18.5") == "OK"
  })
}

test "a line that isn't a command closes the connection" {
  with_server(() => {
    reply = write_bytes("stranger", "HELLO\nREPORT ridge 340 18.5\n", 1s)
    expect reply.bytes() == "ERR unknown command\n"
    expect reply.is_closed()
    expect send("planner", "TALLEST ridge 0 1000") == "HEIGHT 0"
  })
}

test "lines that are sent together are run and answered in order" {
  with_server(() => {
    expect_batch("crew", [
      ("TALLEST a 0 9", "HEIGHT 0"),
      ("REPORT a 1 5\r\n", "OK"),  // This ends in CR LF, and a blank line follows it.
      ("REPORT a x 6", "ERR spot: use meters from 0 to 1000000, with up to 3 decimals"),
      ("TALLEST a 0 9", "HEIGHT 5"),
      ("CLEARS a 5", "NO"),
    ])
  })
}

test "a long backlog doesn't wait for the disk once for each report" {
  with_server(() => {
    expect send("planner", "CLEARS a 1") == "YES"
    set_disk_fault(:slow(1s))
    backlog = List.filled_by(600, i => "REPORT a {i} {i + 1}\n").join("")
    acknowledgments = "OK\n".repeat(600)
    reply = write_bytes_until("crew", backlog, 10s, so_far => so_far.bytes() == acknowledgments)
    expect reply.bytes() == acknowledgments
    expect send("planner", "TALLEST a 0 1000") == "HEIGHT 600"
  })
}

test "a line counts only once it's finished" {
  with_server(() => {
    expect write_bytes("crew", "REPORT a 1 5\nREPORT a 2 18", 1s).bytes() == "OK\n"
    expect send("planner", "TALLEST a 2 2") == "HEIGHT 0"
    expect send("crew", ".5") == "OK"

    expect write_bytes("crew", "REPORT a 2 99", 1s).bytes().is_empty()
    close("crew")
    wait(1s)
    expect send("planner", "TALLEST a 2 2") == "HEIGHT 18.5"
  })
}

test "a line that's too long closes the connection, after the earlier ones are answered" {
  with_server(() => {
    longest = "REPORT a 1 5".pad_end(1024)
    reply = write_bytes("crew", "{longest}\r\n{longest}\n{longest} \nREPORT a 1 9\n", 1s)
    expect reply.bytes() == "OK\nOK\nERR line too long\n"
    expect reply.is_closed()
    expect send("planner", "TALLEST a 0 9") == "HEIGHT 5"
  })
}
