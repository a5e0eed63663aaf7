// What's kept when the server is stopped, killed or upgraded.
import server/scenarios { close, kill, send_sigterm, start }
import ../main { with_server }
import ./helpers { expect_accepted, expect_batch, expect_replies, restart_each_way, send }
import ./snapshots { with_snapshot }

with scenarios

test "heights are kept through any kind of restart" {
  with_server(() => {
    expect_accepted("crew", [
      "REPORT ridge 340 18.5",
      "REPORT ridge 900 7",
      "REPORT lake 340 4",
      "REPORT ridge 900 9",
    ])
    restart_each_way()
    expect_batch("planner", [
      ("TALLEST ridge 0 899", "HEIGHT 18.5"),
      ("TALLEST ridge 341 900", "HEIGHT 9"),
      ("TALLEST lake 0 900", "HEIGHT 4"),
    ])
  })
}

test "data that was saved as bare reports still opens, and can be added to" {
  with_snapshot(snapshots.before_aliases, () => {
    expect send("crew", "REPORT mesa 5000 30") == "OK"
    if each(false, true) { kill() } else { send_sigterm() }
    start([])
    expect_replies("planner", [
      ("TALLEST mesa 0 4999", "HEIGHT 26"),
      ("TALLEST mesa 0 5000", "HEIGHT 30"),
      ("TALLEST mesa 2500 2500", "HEIGHT 21"),
      ("TALLEST mesa 4000 4000", "HEIGHT 23.5"),
      ("TALLEST mesa 4600 4600", "HEIGHT 19.25"),
      ("SIGHT lake 0 30 40000 30 5.8", "BLOCKED 19920 0 -7.176"),
    ])
  })
}

test "a resent report changes no height, even when the log is run again" {
  with_server(() => {
    expect send("crew", "REPORT ridge 340 18.5") == "OK"
    close("crew")
    expect_accepted("crew", ["REPORT ridge 340 18.5", "REPORT ridge 340 3"])
    expect send("planner", "TALLEST ridge 0 900") == "HEIGHT 18.5"

    kill()
    start([])
    expect send("auditor", "TALLEST ridge 0 900") == "HEIGHT 18.5"
  })
}
