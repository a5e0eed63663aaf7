// What's acknowledged and what's kept when the disk or the network fails.
import tasks
import server/scenarios {
  becomes_true, checkpoint, kill, power_loss, send_sigterm, set_disk_fault, start, wait,
  write_bytes,
}
import ../main { with_server }
import ./helpers { expect_accepted, expect_batch, send }

with scenarios

// For each of the first `count` whole meters of the ridge, whether it has a height of 9.
fn read_ridge(connection: Str, count: Int) -> List<Bool> {
  answers = send(connection, List.filled_by(count, i => "TALLEST ridge {i} {i}").join("\n")).lines()
  expect answers.size == count and answers.all(answer => answer is "HEIGHT 0" | "HEIGHT 9")
  answers.map(answer => answer == "HEIGHT 9")
}

test "a report that can't be saved is neither acknowledged nor seen, even if it's repeated" {
  with_server(() => {
    expect send("crew", "REPORT ridge 340 5") == "OK"
    set_disk_fault(:full)
    expect_batch("crew", [
      ("REPORT ridge 340 9", "RETRY unavailable"),
      ("REPORT ridge 340 9", "RETRY unavailable"),
    ])
    expect send("crew", "REPORT ridge 340 5") == "RETRY unavailable"  // A resend needs room too.
    expect send("planner", "TALLEST ridge 0 900") == "HEIGHT 5"

    set_disk_fault(:ok)
    wait(10s)
    expect send("crew", "REPORT ridge 340 9") == "OK"
    expect send("planner", "TALLEST ridge 0 900") == "HEIGHT 9"
  })
}

test "each line of a batch gets its own reply, when only some of them can be run" {
  with_server(() => {
    expect send("crew", "REPORT ridge 340 5") == "OK"
    set_disk_fault(:full)
    expect_batch("crew", [
      ("REPORT ridge 340 9", "RETRY unavailable"),
      ("TALLEST ridge 0 900", "HEIGHT 5"),
      ("REPORT lake 1 9", "RETRY unavailable"),
      ("CLEARS lake 9", "YES"),
    ])
  })
}

test "whatever fails, a report that either of two crews saw acknowledged is kept" {
  with_server(() => {
    expect send("earlier", "REPORT ridge 340 5") == "OK"
    replies = simulate(() => tasks.map_index(2, i => send("crew-{i}", "REPORT ridge 340 9")))

    power_loss()
    start([])
    stored = send("planner", "TALLEST ridge 340 340")
    expect stored == "HEIGHT 9" or (stored == "HEIGHT 5" and not replies.has("OK"))
  })
}

test "whatever fails, a report that's resent until it's acknowledged is kept" {
  with_server(() => {
    expect send("earlier", "REPORT ridge 100 5") == "OK"
    simulate(() => {
      _ = send("crew", "REPORT ridge 340 9")
      send_sigterm()
      start([])
    })

    expect becomes_true(1m, () => send("reconnected", "REPORT ridge 340 9") == "OK")
    power_loss()
    start([])
    expect_batch("planner", [
      ("TALLEST ridge 100 100", "HEIGHT 5"),
      ("TALLEST ridge 340 340", "HEIGHT 9"),
    ])
  })
}

// The server has time to cut the report from its log before it's killed.
test "a resend isn't acknowledged on the strength of a report whose sync failed" {
  with_server(() => {
    expect send("earlier", "REPORT ridge 340 5") == "OK"
    set_disk_fault(:error)
    expect write_bytes("crew", "REPORT ridge 340 9\n", each(200ms, 10s)).bytes() != "OK\n"
    kill()

    fault: scenarios.DiskFault = each(:full, :error, :ok)
    set_disk_fault(fault, optional: true)
    since = checkpoint()
    start([])
    reply = send("reconnected", "REPORT ridge 340 9")
    if fault is :error { expect since.exit_codes() == [1] }  // It won't start while syncs fail.

    power_loss()
    set_disk_fault(:ok)
    start([])
    stored = send("planner", "TALLEST ridge 340 340")
    expect stored == "HEIGHT 9" or (stored == "HEIGHT 5" and reply != "OK")
  })
}

// Here it can't cut the log. So the restarted server reads the reports back from the system's
// cache, though they never reached the disk, and on a full disk it can't write them again.
test "a resend isn't acknowledged on the strength of a log that's only in the cache" {
  with_server(() => {
    count = 250  // A start rewrites the log's last block, so this has to fill more than one.
    backlog = List.filled_by(count, i => "REPORT ridge {i} 9").join("\n")
    expect send("crew", "REPORT lake 340 5") == "OK"
    set_disk_fault(:error)
    for _ in 0..2 { Disk.truncate_and_reopen.answer_next(:failed(:other)) }
    expect write_bytes("crew", "{backlog}\n", 2ms).bytes().is_empty()
    kill()

    fault: scenarios.DiskFault = each(:full, :ok)
    set_disk_fault(fault)
    start([])
    expect send("planner", "TALLEST ridge 0 0") == "HEIGHT 9"
    acknowledged = send("reconnected", backlog).lines().map(reply => reply == "OK")
    if fault is :ok { expect acknowledged == List.filled(count, true) }

    power_loss()
    set_disk_fault(:ok)
    start([])
    stored = read_ridge("auditor", count)
    lost = List.filled_by(count, i => i).filter(i => acknowledged[i] and not stored[i])
    expect lost.size == 0
    expect send("auditor", "TALLEST lake 340 340") == "HEIGHT 5"
  })
}

test "whatever fails, two crews' backlogs keep what was acknowledged, and a resend finishes them" {
  set_time_limit(120s)
  with_server(() => {
    count = 300  // This is more than one batch.
    reports = List.filled_by(count, i => "REPORT ridge {i} 9")
    backlogs = [reports.join("\n"), reports.reversed().join("\n")]
    expect send("earlier", "REPORT lake 340 5") == "OK"
    received = simulate(() => tasks.map_index(2, i => send("crew-{i}", backlogs[i])))
    eastward = received[0].lines()
    westward = received[1].lines()

    power_loss()
    start([])
    stored = read_ridge("planner", count)
    for i, reply in eastward { expect reply != "OK" or stored[i] }
    for i, reply in westward { expect reply != "OK" or stored[count - 1 - i] }

    unacknowledged = List.filled_by(count, i => i).filter(i => eastward.get(i) != "OK")
    if not unacknowledged.is_empty() {
      expect_accepted("reconnected", unacknowledged.map(i => reports[i]))
    }

    expect read_ridge("auditor", count) == List.filled(count, true)
  })
}
