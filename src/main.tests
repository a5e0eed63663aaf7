// These tests run the real main on a simulated network, disk and clock.
import concurrency_check
import sim
import tasks
import server/scenarios {
  becomes_true, checkpoint, close, count_files_containing, count_writes_containing, kill,
  power_loss, send_sigterm, set_disk_fault, start, wait, write_bytes, write_bytes_until,
}
import ./scenes/helpers {
  expect_accepted, expect_batch, expect_replies, name_taken, report_mesa, restart_each_way, send,
}
import ./scenes/histories { check_history, run_client, run_clients }
import ./scenes/model { Action, Model, Name, Post, Step, WholeHeight, audit_steps, on_ridge }
import ./scenes/snapshots { with_snapshot }

with scenarios

// Starts the server on a disk that holds `files`, and plays the scene.
pub fn with_server(files: [(Str, [u8])] = [], scene: fn()) {
  scenarios.run(main, settings: ["--listen", "127.0.0.1:8090"], files: files, scene)
}

test "higher, lower and repeated reports are all acknowledged, and the highest stands" {
  with_server(() => {
    for (height, stored) in [("18.5", "18.5"), ("20", "20"), ("12", "20"), ("20", "20")] {
      expect send("crew", "REPORT ridge 340 {height}") == "OK"
      expect send("planner", "TALLEST ridge 340 340") == "HEIGHT {stored}"
    }
  })
}

test "a stretch includes its ends, and nothing beyond them or on another path" {
  with_server(() => {
    for report in ["ridge 340 18.5", "ridge 900 7", "lake 500 40"] {
      expect send("crew", "REPORT {report}") == "OK"
    }

    expect send("planner", "TALLEST ridge 0 340") == "HEIGHT 18.5"
    expect send("planner", "TALLEST RIDGE 340 900") == "HEIGHT 18.5"
    expect send("planner", "TALLEST ridge 340.001 900") == "HEIGHT 7"
    expect send("planner", "TALLEST ridge 340.001 899.999") == "HEIGHT 0"
    expect send("planner", "TALLEST mesa 0 1000") == "HEIGHT 0"
  })
}

test "a path only clears a height that's above all of its obstacles" {
  with_server(() => {
    expect send("planner", "CLEARS ridge 18.5") == "YES"
    expect send("crew", "REPORT ridge {each(0, 340, 1_000_000)} 18.5") == "OK"
    expect send("planner", "CLEARS ridge 18.499") == "NO"
    expect send("planner", "CLEARS ridge 18.5") == "NO"
    expect send("planner", "CLEARS ridge 18.501") == "YES"
  })
}

test "a mistyped report is refused, and the connection carries on" {
  with_server(() => {
    expect send("crew", "REPORT ridge 340") == "ERR usage: REPORT path spot height"
    expect send("crew", "REPORT ridge 340 18.5") == "OK"
  })
}

test "a line that isn't a command closes the connection" {
  with_server(() => {
    reply = write_bytes("stranger", "HELLO\nREPORT ridge 340 18.5\n", 1s)
    expect reply.bytes() == "ERR unknown command\n"
    expect reply.is_closed()
    expect send("planner", "TALLEST ridge 0 1000") == "HEIGHT 0"
  })
}

test "lines that are sent together are run and answered in order" {
  with_server(() => {
    expect_batch("crew", [
      ("TALLEST a 0 9", "HEIGHT 0"),
      ("REPORT a 1 5\r\n", "OK"),  // This ends in CR LF, and a blank line follows it.
      ("REPORT a x 6", "ERR spot: use meters from 0 to 1000000, with up to 3 decimals"),
      ("TALLEST a 0 9", "HEIGHT 5"),
      ("CLEARS a 5", "NO"),
    ])
  })
}

test "a long backlog doesn't wait for the disk once for each report" {
  with_server(() => {
    expect send("planner", "CLEARS a 1") == "YES"
    set_disk_fault(:slow(1s))
    backlog = List.filled_by(600, i => "REPORT a {i} {i + 1}\n").join("")
    acknowledgments = "OK\n".repeat(600)
    reply = write_bytes_until("crew", backlog, 10s, so_far => so_far.bytes() == acknowledgments)
    expect reply.bytes() == acknowledgments
    expect send("planner", "TALLEST a 0 1000") == "HEIGHT 600"
  })
}

test "a line counts only once it's finished" {
  with_server(() => {
    expect write_bytes("crew", "REPORT a 1 5\nREPORT a 2 18", 1s).bytes() == "OK\n"
    expect send("planner", "TALLEST a 2 2") == "HEIGHT 0"
    expect send("crew", ".5") == "OK"

    expect write_bytes("crew", "REPORT a 2 99", 1s).bytes().is_empty()
    close("crew")
    wait(1s)
    expect send("planner", "TALLEST a 2 2") == "HEIGHT 18.5"
  })
}

test "a line that's too long closes the connection, after the earlier ones are answered" {
  with_server(() => {
    longest = "REPORT a 1 5".pad_end(1024)
    reply = write_bytes("crew", "{longest}\r\n{longest}\n{longest} \nREPORT a 1 9\n", 1s)
    expect reply.bytes() == "OK\nOK\nERR line too long\n"
    expect reply.is_closed()
    expect send("planner", "TALLEST a 0 9") == "HEIGHT 5"
  })
}

test "a shutdown doesn't wait for an idle client" {
  with_server(() => {
    expect send("crew", "REPORT ridge 340 18.5") == "OK"
    since = checkpoint()
    send_sigterm()
    expect since.exit_codes() == [0]
    expect checkpoint().at - since.at < 1000
  })
}

// ## Links

test "a link is unsurveyed until its stretch has a report" {
  with_server(() => {
    expect send("planner", "SIGHT mesa 0 40 5000 20 5.8") == "UNSURVEYED"
    report_mesa()
    expect_replies("planner", [
      ("SIGHT mesa 0 40 5000 20 5.8", "CLEAR 2500 21 3.807"),
      ("BLOCKERS mesa 0 40 5000 20 5.8", "BLOCKERS 0"),
      ("CLEARS mesa 20", "NO"),
      ("SIGHT mesa 340.001 40 2499.999 20 5.8", "UNSURVEYED"),
      ("BLOCKERS mesa 340.001 40 2499.999 20 5.8", "UNSURVEYED"),
      ("MAST mesa 340.001 40 2499.999 ? 5.8", "UNSURVEYED"),
      ("SIGHT msea 0 40 5000 20 5.8", "UNSURVEYED"),
      ("BLOCKERS msea 0 40 5000 20 5.8", "UNSURVEYED"),
      ("MAST msea 0 40 5000 ? 5.8", "UNSURVEYED"),
    ])
  })
}

test "a lower frequency needs more room" {
  with_server(() => {
    report_mesa()
    expect_replies("planner", [
      ("SIGHT mesa 0 40 5000 20 0.9", "BLOCKED 2500 21 -3.616"),
      ("MAST mesa 0 40 5000 ? 0.9", "MAST 27.234"),
      ("MAST mesa 0 ? 5000 20 0.9", "MAST 47.234"),
      ("MAST mesa 0 ? 5000 ? 0.9", "MAST 33.617"),
      ("SIGHT mesa 0 40 5000 27.234 0.9", "CLEAR 2500 21 0.001"),
      ("SIGHT mesa 0 40 5000 27.233 0.9", "BLOCKED 2500 21 0"),
    ])
  })
}

test "the worst obstacle needn't be the tallest" {
  with_server(() => {
    report_mesa()
    expect_replies("planner", [
      ("REPORT mesa 4000 23.5", "OK"),
      ("REPORT mesa 4600 19.25", "OK"),
      ("REPORT mesa 4000 10", "OK"),
      ("SIGHT mesa 0 40 5000 20 5.8", "BLOCKED 4000 23.5 -3.596"),
      ("BLOCKERS mesa 0 40 5000 20 5.8", "BLOCKERS 2 4000 23.5 -3.596 4600 19.25 -0.377"),
      ("MAST mesa 0 40 5000 ? 5.8", "MAST 24.497"),
    ])
  })
}

test "an obstacle at an antenna's own spot counts" {
  with_server(() => {
    report_mesa()
    expect_replies("planner", [
      ("SIGHT mesa 2500 21 3000 60 5.8", "BLOCKED 2500 21 0"),
      ("BLOCKERS mesa 2500 21 3000 60 5.8", "BLOCKERS 1 2500 21 0"),
      ("MAST mesa 2500 21 3000 ? 5.8", "NONE"),
      ("SIGHT mesa 2500 21.001 3000 60 5.8", "CLEAR 2500 21 0.001"),
      ("SIGHT mesa 2000 60 2500 21 5.8", "BLOCKED 2500 21 0"),
    ])
  })
}

test "a report of 0 counts after any kind of restart, and bare ground blocks a long link" {
  with_server(() => {
    expect send("crew", "REPORT lake 100 0") == "OK"
    restart_each_way()
    expect_replies("planner", [
      ("SIGHT lake 0 30 40000 30 5.8", "BLOCKED 19920 0 -7.176"),
      ("BLOCKERS lake 0 30 40000 30 5.8", "BLOCKERS 0"),
      ("MAST lake 0 ? 40000 ? 5.8", "MAST 37.177"),
      ("SIGHT lake 200 30 40000 30 5.8", "UNSURVEYED"),
      ("SIGHT lake 0 10000 1000000 10000 0.1", "BLOCKED 499930 0 -5225.499"),
      ("MAST lake 0 ? 1000000 ? 0.1", "NONE"),
    ])
  })
}

test "a bad question about a link is refused, and the connection carries on" {
  with_server(() => {
    report_mesa()
    for line in [
      "SIGHT mesa 5000 20 0 40 5.8",
      "SIGHT mesa 340 40 340 40 5.8",
      "SIGHT mesa 0 40 5000 20 5800",
      "SIGHT mesa 0 40 5000 ? 5.8",
      "MAST mesa 0 40 5000 20 5.8",
    ] {
      expect send("planner", line).starts_with("ERR ")
      expect not write_bytes("planner", "", 1s).is_closed()
    }

    expect send("planner", "TALLEST mesa 0 5000") == "HEIGHT 26"
  })
}

test "questions about links change nothing that's stored" {
  with_server(() => {
    report_mesa()
    questions = ["mesa", "msea"].flat_map(path => [
      "SIGHT {path} 0 40 5000 20 0.9",
      "BLOCKERS {path} 0 40 5000 20 0.9",
      "MAST {path} 0 ? 5000 ? 0.9",
      "SIGHT {path} 350 40 2490 20 0.9",  // The others look at this ground.
    ])
    writes = count_writes_containing("mesa")
    answers = questions.map(question => send("planner", question))
    expect answers[3] == "UNSURVEYED"
    expect count_writes_containing("mesa") == writes

    send_sigterm()
    start([])
    expect count_writes_containing("msea") == 0
    set_disk_fault(:full, optional: true)  // Nothing should run into this.
    expect questions.map(question => send("auditor", question)) == answers
  })
}

test "a question about a link is answered before the lines behind it are run" {
  with_server(() => {
    expect send("crew", "REPORT a 5 0") == "OK"
    (question, answer) = each(
      ("SIGHT a 5 1 9 1 100", "CLEAR 5 0 1"),
      ("BLOCKERS a 5 1 9 1 100", "BLOCKERS 0"),
      ("MAST a 5 ? 9 ? 100", "MAST 0.001"),
    )

    // In one batch, the answer would wait for the report to be saved.
    set_disk_fault(:slow(1s))
    expect write_bytes("planner", "{question}\nREPORT a 5 9\n", 500ms).bytes() == "{answer}\n"
    expect write_bytes("planner", "", 10s).bytes() == "OK\n"
  })
}

// ## Clients that are cut off

// Expects the connection to stay open until just before `limit`, and then close with no message.
fn expect_closed_after(connection: Str, limit: Duration) {
  wait(limit - 2s)
  expect not write_bytes(connection, "", 1s).is_closed()

  last = write_bytes(connection, "", 2s)
  expect last.is_closed() and last.bytes().is_empty()
}

test "a connection is closed after 30 minutes of silence" {
  with_server(() => {
    _ = write_bytes("crew", each("", "\n", "REPORT a 1 5\n", "REPORT a x 5\n"), 100ms)
    expect_closed_after("crew", 30m)
  })
}

test "each line gives a crew another 30 minutes" {
  with_server(() => {
    expect send("crew", "REPORT a 1 5") == "OK"
    wait(29m)
    expect send("crew", "REPORT a 1 6") == "OK"
    expect_closed_after("crew", 30m)
  })
}

test "a connection is closed after a minute in the middle of a line, which is dropped" {
  with_server(() => {
    _ = write_bytes("crew", "{each("", "\n", "REPORT a 1 5\n")}REPORT a 2 18", 100ms)
    expect_closed_after("crew", 1m)
    expect send("planner", "TALLEST a 2 2") == "HEIGHT 0"
  })
}

test "a client that reads no replies for a minute is cut off, and holds nobody up meanwhile" {
  with_server(() => {
    // The slow disk holds the replies back until the crew has stopped reading. They're far more
    // than the network holds, so the server has to wait before it gets to the last line.
    expect send("crew", "CLEARS a 1") == "YES"
    set_disk_fault(:slow(500ms))
    backlog = "REPORT a 0 1\n" + "REPORT\n".repeat(5000) + "REPORT a 1 5\n"
    expect write_bytes("crew", backlog, 100ms).bytes().is_empty()

    pause = each(58s, 62s)
    wait(pause)
    expect send("planner", "TALLEST a 1 1") == "HEIGHT 0"

    rest = write_bytes_until("crew", "", 10s, so_far => so_far.bytes().ends_with("OK\n"))
    expect rest.is_closed() == (pause > 1m)
    expect send("planner", "TALLEST a 1 1") == if pause > 1m { "HEIGHT 0" } else { "HEIGHT 5" }
  })
}

// The start of a TLS ClientHello.
const tls_hello: List<u8> = [0x16, 3, 1, 0, 200, 1, 0, 0, 196, 3, 3]

test "a connection that begins as HTTP or TLS is closed with no reply, and reports nothing" {
  with_server(() => {
    opening: List<u8> = each(
      concat(["POST / HTTP/1.1\r\nHost: 127.0.0.1:8090\r\n\r\n"]),
      concat(["REPORT /a HTTP/1.1\r\n"]),  // This is an HTTP method too.
      concat(["POST /{"a".repeat(2000)} HTTP/1.1\r\n\r\n"]),
      tls_hello,
    )
    reply = write_bytes("browser", concat([opening, "\nREPORT a 1 5\n"]), 1s)
    expect reply.is_closed() and reply.bytes().is_empty()
    expect send("planner", "TALLEST a 1 1") == "HEIGHT 0"
  })
}

// The line is over its limit before the part that shows it to be HTTP has arrived.
test "a web page can't send reports behind a very long URL" {
  with_server(() => {
    request = "POST /{"a".repeat(200_000)} HTTP/1.1\r\n\r\n\nREPORT a 1 5\n"
    reply = write_bytes("browser", request, 1s)
    expect reply.is_closed() and reply.bytes() == "ERR line too long\n"
    expect send("planner", "TALLEST a 1 1") == "HEIGHT 0"
  })
}

// ## Restarts and faults

test "heights are kept through any kind of restart" {
  with_server(() => {
    expect_accepted("crew", [
      "REPORT ridge 340 18.5",
      "REPORT ridge 900 7",
      "REPORT lake 340 4",
      "REPORT ridge 900 9",
    ])
    restart_each_way()
    expect_batch("planner", [
      ("TALLEST ridge 0 899", "HEIGHT 18.5"),
      ("TALLEST ridge 341 900", "HEIGHT 9"),
      ("TALLEST lake 0 900", "HEIGHT 4"),
    ])
  })
}

test "data that was saved as bare reports still opens, and can be added to" {
  with_snapshot(snapshots.before_aliases, () => {
    expect send("crew", "REPORT mesa 5000 30") == "OK"
    if each(false, true) { kill() } else { send_sigterm() }
    start([])
    expect_replies("planner", [
      ("TALLEST mesa 0 4999", "HEIGHT 26"),
      ("TALLEST mesa 0 5000", "HEIGHT 30"),
      ("TALLEST mesa 2500 2500", "HEIGHT 21"),
      ("TALLEST mesa 4000 4000", "HEIGHT 23.5"),
      ("TALLEST mesa 4600 4600", "HEIGHT 19.25"),
      ("SIGHT lake 0 30 40000 30 5.8", "BLOCKED 19920 0 -7.176"),
    ])
  })
}

test "heights are kept in the folder that --data names" {
  with_server(() => {
    expect send("crew", "REPORT ridge 340 18.5") == "OK"
    for (folder, stored) in [("other", "0"), ("data", "18.5")] {
      send_sigterm()
      start(["--listen", "127.0.0.1:8090", "--data", folder])
      expect send("planner-{folder}", "TALLEST ridge 340 340") == "HEIGHT {stored}"
    }
  })
}

test "a resent report changes no height, even when the log is run again" {
  with_server(() => {
    expect send("crew", "REPORT ridge 340 18.5") == "OK"
    close("crew")
    expect_accepted("crew", ["REPORT ridge 340 18.5", "REPORT ridge 340 3"])
    expect send("planner", "TALLEST ridge 0 900") == "HEIGHT 18.5"

    kill()
    start([])
    expect send("auditor", "TALLEST ridge 0 900") == "HEIGHT 18.5"
  })
}

test "a report that can't be saved is neither acknowledged nor seen, even if it's repeated" {
  with_server(() => {
    expect send("crew", "REPORT ridge 340 5") == "OK"
    set_disk_fault(:full)
    expect_batch("crew", [
      ("REPORT ridge 340 9", "RETRY unavailable"),
      ("REPORT ridge 340 9", "RETRY unavailable"),
    ])
    expect send("crew", "REPORT ridge 340 5") == "RETRY unavailable"  // A resend needs room too.
    expect send("planner", "TALLEST ridge 0 900") == "HEIGHT 5"

    set_disk_fault(:ok)
    wait(10s)
    expect send("crew", "REPORT ridge 340 9") == "OK"
    expect send("planner", "TALLEST ridge 0 900") == "HEIGHT 9"
  })
}

test "each line of a batch gets its own reply, when only some of them can be run" {
  with_server(() => {
    expect send("crew", "REPORT ridge 340 5") == "OK"
    set_disk_fault(:full)
    expect_batch("crew", [
      ("REPORT ridge 340 9", "RETRY unavailable"),
      ("TALLEST ridge 0 900", "HEIGHT 5"),
      ("REPORT lake 1 9", "RETRY unavailable"),
      ("CLEARS lake 9", "YES"),
    ])
  })
}

test "a shutdown waits for a report that's being saved" {
  with_server(() => {
    expect send("crew", "REPORT ridge 340 5") == "OK"
    set_disk_fault(:slow(1s))
    (reply, _) = tasks.all(
      () => send("crew", "REPORT ridge 340 9"),
      () => {
        wait(100ms)
        send_sigterm()
      },
    )
    expect reply == "OK"
  })
}

test "whatever fails, a report that either of two crews saw acknowledged is kept" {
  with_server(() => {
    expect send("earlier", "REPORT ridge 340 5") == "OK"
    replies = simulate(() => tasks.map_index(2, i => send("crew-{i}", "REPORT ridge 340 9")))

    power_loss()
    start([])
    stored = send("planner", "TALLEST ridge 340 340")
    expect stored == "HEIGHT 9" or (stored == "HEIGHT 5" and not replies.has("OK"))
  })
}

test "whatever fails, a report that's resent until it's acknowledged is kept" {
  with_server(() => {
    expect send("earlier", "REPORT ridge 100 5") == "OK"
    simulate(() => {
      _ = send("crew", "REPORT ridge 340 9")
      send_sigterm()
      start([])
    })

    expect becomes_true(1m, () => send("reconnected", "REPORT ridge 340 9") == "OK")
    power_loss()
    start([])
    expect_batch("planner", [
      ("TALLEST ridge 100 100", "HEIGHT 5"),
      ("TALLEST ridge 340 340", "HEIGHT 9"),
    ])
  })
}

// The server has time to cut the report from its log before it's killed.
test "a resend isn't acknowledged on the strength of a report whose sync failed" {
  with_server(() => {
    expect send("earlier", "REPORT ridge 340 5") == "OK"
    set_disk_fault(:error)
    expect write_bytes("crew", "REPORT ridge 340 9\n", each(200ms, 10s)).bytes() != "OK\n"
    kill()

    fault: scenarios.DiskFault = each(:full, :error, :ok)
    set_disk_fault(fault, optional: true)
    since = checkpoint()
    start([])
    reply = send("reconnected", "REPORT ridge 340 9")
    if fault is :error { expect since.exit_codes() == [1] }  // It won't start while syncs fail.

    power_loss()
    set_disk_fault(:ok)
    start([])
    stored = send("planner", "TALLEST ridge 340 340")
    expect stored == "HEIGHT 9" or (stored == "HEIGHT 5" and reply != "OK")
  })
}

// For each of the first `count` whole meters of the ridge, whether it has a height of 9.
fn read_ridge(connection: Str, count: Int) -> List<Bool> {
  answers = send(connection, List.filled_by(count, i => "TALLEST ridge {i} {i}").join("\n")).lines()
  expect answers.size == count and answers.all(answer => answer is "HEIGHT 0" | "HEIGHT 9")
  answers.map(answer => answer == "HEIGHT 9")
}

// Here it can't cut the log. So the restarted server reads the reports back from the system's
// cache, though they never reached the disk, and on a full disk it can't write them again.
test "a resend isn't acknowledged on the strength of a log that's only in the cache" {
  with_server(() => {
    count = 250  // A start rewrites the log's last block, so this has to fill more than one.
    backlog = List.filled_by(count, i => "REPORT ridge {i} 9").join("\n")
    expect send("crew", "REPORT lake 340 5") == "OK"
    set_disk_fault(:error)
    for _ in 0..2 { Disk.truncate_and_reopen.answer_next(:failed(:other)) }
    expect write_bytes("crew", "{backlog}\n", 2ms).bytes().is_empty()
    kill()

    fault: scenarios.DiskFault = each(:full, :ok)
    set_disk_fault(fault)
    start([])
    expect send("planner", "TALLEST ridge 0 0") == "HEIGHT 9"
    acknowledged = send("reconnected", backlog).lines().map(reply => reply == "OK")
    if fault is :ok { expect acknowledged == List.filled(count, true) }

    power_loss()
    set_disk_fault(:ok)
    start([])
    stored = read_ridge("auditor", count)
    lost = List.filled_by(count, i => i).filter(i => acknowledged[i] and not stored[i])
    expect lost.size == 0
    expect send("auditor", "TALLEST lake 340 340") == "HEIGHT 5"
  })
}

test "whatever fails, two crews' backlogs keep what was acknowledged, and a resend finishes them" {
  set_time_limit(120s)
  with_server(() => {
    count = 300  // This is more than one batch.
    reports = List.filled_by(count, i => "REPORT ridge {i} 9")
    backlogs = [reports.join("\n"), reports.reversed().join("\n")]
    expect send("earlier", "REPORT lake 340 5") == "OK"
    received = simulate(() => tasks.map_index(2, i => send("crew-{i}", backlogs[i])))
    eastward = received[0].lines()
    westward = received[1].lines()

    power_loss()
    start([])
    stored = read_ridge("planner", count)
    for i, reply in eastward { expect reply != "OK" or stored[i] }
    for i, reply in westward { expect reply != "OK" or stored[count - 1 - i] }

    unacknowledged = List.filled_by(count, i => i).filter(i => eastward.get(i) != "OK")
    if not unacknowledged.is_empty() {
      expect_accepted("reconnected", unacknowledged.map(i => reports[i]))
    }

    expect read_ridge("auditor", count) == List.filled(count, true)
  })
}

// ## Aliases

test "a path goes by its aliases, on every connection and after any kind of restart" {
  with_snapshot(snapshots.before_aliases, () => {
    expect send("first", "SIGHT hop-7 0 40 5000 20 5.8") == "UNSURVEYED"
    expect send("first", "ALIAS hop-7 mesa") == "OK"
    expect_replies("second", [
      ("SIGHT hop-7 0 40 5000 20 5.8", "BLOCKED 4000 23.5 -3.596"),
      ("TALLEST HOP-7 0 5000", "HEIGHT 26"),
      ("CLEARS hop-7 20", "NO"),
      ("REPORT hop-7 3000 27", "OK"),
      ("SIGHT mesa 0 40 5000 20 5.8", "BLOCKED 3000 27 -4.081"),
      (
        "BLOCKERS hop-7 0 40 5000 20 5.8",
        "BLOCKERS 3 3000 27 -4.081 4000 23.5 -3.596 4600 19.25 -0.377",
      ),
      ("MAST hop-7 0 40 5000 ? 5.8", "MAST 26.804"),
    ])
    expect_batch("second", [
      ("alias L-0412 Hop-7", "OK"),
      ("REPORT l-0412 1200 9.5", "OK"),
      ("TALLEST mesa 1000 2000", "HEIGHT 9.5"),
    ])
    expect_replies("second", [
      ("ALIAS hop-7 mesa", "OK"),
      ("ALIAS hop-7 l-0412", "OK"),
      ("ALIAS hop-7 lake", name_taken),
      ("TALLEST hop-7 0 5000", "HEIGHT 27"),
      ("ALIAS pond lkae", "UNSURVEYED"),
      ("ALIAS pond lake", "OK"),
      ("SIGHT pond 0 30 40000 30 5.8", "BLOCKED 19920 0 -7.176"),
    ])

    restart_each_way()
    expect_replies("third", [
      ("TALLEST l-0412 0 5000", "HEIGHT 27"),
      ("REPORT pond 700 3", "OK"),
      ("TALLEST lake 0 1000", "HEIGHT 3"),
    ])
  })
}

test "an alias that's refused changes nothing, and the connection carries on" {
  with_server(() => {
    report_mesa()
    expect_accepted("planner", ["REPORT lake 100 0", "ALIAS hop-7 mesa"])
    for (line, reply) in [
      ("ALIAS butte", "ERR usage: ALIAS name path"),
      ("ALIAS butte mesa lake", "ERR usage: ALIAS name path"),
      ("ALIAS butte/2 mesa", "ERR path: use 1 to 64 letters, digits, dashes, underscores or dots"),
      ("ALIAS butte butte", "UNSURVEYED"),
      ("ALIAS butte msea", "UNSURVEYED"),
      ("ALIAS mesa butte", "UNSURVEYED"),
      ("ALIAS hop-7 msea", "UNSURVEYED"),  // This comes before the name's being taken.
      ("ALIAS hop-7 lake", name_taken),
    ] {
      expect send("planner", line) == reply
      expect not write_bytes("planner", "", 1s).is_closed()
    }

    expect_batch("planner", [("TALLEST butte 0 5000", "HEIGHT 0"), ("REPORT msea 1 2", "OK")])
    restart_each_way()
    for (path, tallest) in [("butte", 0), ("mesa", 26), ("hop-7", 26), ("lake", 0), ("msea", 2)] {
      expect send("auditor", "TALLEST {path} 0 5000") == "HEIGHT {tallest}"
    }
  })
}

test "a path's first name can be given as an alias for itself" {
  with_server(() => {
    report_mesa()
    expect_accepted("planner", ["ALIAS mesa MESA", "ALIAS hop-7 mesa", "ALIAS mesa hop-7"])
    expect_batch("planner", [
      ("TALLEST mesa 0 5000", "HEIGHT 26"),
      ("TALLEST hop-7 0 5000", "HEIGHT 26"),
    ])
  })
}

test "a name that has reports and aliases of its own brings them to the path" {
  with_server(() => {
    report_mesa()
    expect_accepted("crew", ["REPORT hop-7 340 12", "REPORT hop-7 2500 30", "REPORT hop-7 9000 0"])
    expect_replies("crew", [
      ("ALIAS l-0412 hop-7", "OK"),
      ("ALIAS hop-7 mesa", "OK"),
      ("ALIAS l-0412 mesa", "OK"),
    ])

    restart_each_way()
    expect send("planner", "REPORT l-0412 7000 5") == "OK"
    for path in ["mesa", "hop-7", "l-0412"] {
      for (spot, height) in [(340, 26), (2500, 30), (4600, 14), (7000, 5)] {
        expect send("planner", "TALLEST {path} {spot} {spot}") == "HEIGHT {height}"
      }

      expect send("planner", "SIGHT {path} 9000 1 9001 5 100") == "CLEAR 9000 0 1"
    }
  })
}

test "an alias that can't be saved is told to retry and isn't seen, even if it's repeated" {
  with_server(() => {
    report_mesa()
    expect send("planner", "ALIAS hop-7 mesa") == "OK"
    set_disk_fault(:full)
    expect_batch("planner", [
      ("ALIAS butte mesa", "RETRY unavailable"),
      ("ALIAS butte mesa", "RETRY unavailable"),
      ("CLEARS butte 20", "YES"),
    ])
    expect_replies("planner", [
      ("ALIAS hop-7 mesa", "RETRY unavailable"),  // A resend needs room too.
      ("ALIAS butte msea", "RETRY unavailable"),
      ("CLEARS hop-7 20", "NO"),
    ])

    set_disk_fault(:ok)
    wait(10s)
    expect_batch("planner", [("ALIAS butte mesa", "OK"), ("CLEARS butte 20", "NO")])
  })
}

test "a merged path has the reports of both, and its old first name is then an alias" {
  with_snapshot(snapshots.with_aliases, () => {
    expect_accepted("planner", ["REPORT butte 3000 25", "REPORT butte 3500 29"])
    expect_accepted("planner", ["ALIAS b-2 butte", "ALIAS butte hop-7"])
    expect_replies("planner", [
      ("TALLEST b-2 3000 3000", "HEIGHT 27"),
      (
        "BLOCKERS l-0412 0 40 5000 20 5.8",
        "BLOCKERS 4 3500 29 -7.731 3000 27 -4.081 4000 23.5 -3.596 4600 19.25 -0.377",
      ),
      ("ALIAS butte lake", name_taken),
      ("ALIAS b-2 lake", name_taken),
    ])
  })
}

test "only a path's first name can be merged again, also after any kind of restart" {
  with_snapshot(snapshots.with_aliases, () => {
    expect_accepted("crew", ["REPORT knoll 50 4", "ALIAS k-1 knoll", "ALIAS knoll pond"])
    expect_accepted("crew", ["REPORT shore 900 6", "ALIAS lake shore"])

    restart_each_way()
    expect_replies("planner", [
      ("TALLEST k-1 0 1000", "HEIGHT 6"),
      ("TALLEST shore 0 100", "HEIGHT 4"),
      ("ALIAS lake mesa", name_taken),
    ])
    expect_accepted("planner", ["REPORT cove 10 2", "ALIAS shore cove"])
    expect send("planner", "TALLEST pond 0 20") == "HEIGHT 2"
  })
}

// ## Crews and planners at once

test "answers to clients that act at once fit some sequential order" (scripts: [[Action; 4]; 4]) {
  with_server(() => {
    calls = run_clients(scripts.map(script => on_ridge(script)))
    expect calls.all(call => call.result is not none)
    check_history(calls)
  })
}

test "whatever fails, the answers still fit some sequential order" {
  with_server(() => {
    calls = simulate(() => run_clients([
      on_ridge([:report(1, 9), :report(0, 4), :tallest(0, 1)]),
      on_ridge([:report(1, 9), :report(1, 12), :report(1, 3)]),
      on_ridge([:tallest(1, 2), :clears(10), :tallest(0, 2)]),
    ]))

    power_loss()
    start([])
    check_history(calls)
  })
}

test "whatever fails, the answers about links fit some sequential order too" {
  with_server(() => {
    calls = simulate(() => run_clients([
      on_ridge([:report(0, 4), :sight(9), :report(1, 9), :sight(9)]),
      on_ridge([:sight(9), :report(2, 12), :mast]),
      on_ridge([:blockers(9), :sight(9), :blockers(9)]),
    ]))

    power_loss()
    start([])
    check_history(calls)
  })
}

// ## Aliases while crews report

fn check_replies(connection: Str, edit model: Model, steps: [Step]) {
  expect_batch(connection, steps.map(step => (step.line(), model.reply(step))))
}

test "any aliases, reports and questions get the model's replies, across a restart" (
  surveyed: [(Name, Post, WholeHeight); 3],
  before: [Step; 10],
  after: [Step; 10],
) {
  with_server(() => {
    var model = Model {}
    reports = surveyed.map(((name, post, height)) => Step.by(name, :report(post, height)))
    check_replies("first", edit model, reports + before[..] + audit_steps())
    restart_each_way()
    check_replies("second", edit model, audit_steps() + after[..] + audit_steps())
  })
}

test "aliases that are made at once fit some sequential order" (scripts: [[Step; 4]; 3]) {
  with_server(() => {
    surveyed = run_client("earlier", [:by(:ridge, :report(0, 4)), :by(:creek, :report(1, 7))])
    calls = run_clients(scripts.map(script => copy script[..]))
    expect calls.all(call => call.result is not none)
    check_history(concurrency_check.merge([surveyed, calls]))
  })
}

// Two planners give one name to different paths, while a crew reports by it.
const rival_planners: List<List<Step>> = [
  [:by(:ridge, :report(0, 4)), :alias(:hop, :ridge), :alias(:span, :hop)],
  [:by(:creek, :report(1, 7)), :alias(:hop, :creek), :by(:hop, :clears(5))],
  [:by(:hop, :report(2, 9)), :by(:hop, :report(0, 6)), :by(:span, :sight(9))],
]

test "whatever fails, an acknowledged alias is kept, and hides no acknowledged report" {
  with_server(() => {
    calls = simulate(() => run_clients(rival_planners))
    power_loss()
    start([])
    check_history(calls)
  })
}

// ## Compacting the log while crews report

const lake_spot_count = 100

// The engine compacts a log of 100 reports after five minutes, so this stops just short of that. It
// slows the disk, so that other things can happen during the compaction.
fn approach_compaction() {
  reports = List.filled_by(lake_spot_count, i => "REPORT lake {i * 9999} {i + 1}")
  expect_accepted("earlier", reports)
  wait(299.5s)
  expect lake_file_count() == 1
  set_disk_fault(:slow(200ms))
}

// This is 2 during a compaction, when the lake is in both the old log and the new snapshot.
fn lake_file_count() -> Int { count_files_containing("lake") }

// This looks more often than `becomes_true`, which would miss the first part.
fn wait_for_compaction() {
  for _ in 0..200 {
    if lake_file_count() == 2 { return }
    wait(10ms)
  }

  panic("the log wasn't compacted")
}

fn check_lake() {
  expect_batch("auditor", List.filled_by(lake_spot_count, i => {
    ("TALLEST lake {i * 9999} {i * 9999}", "HEIGHT {i + 1}")
  }))
}

// Posts 0 and 1 aren't raised again, so nothing would cover up the loss of their reports.
const crew_and_planner: List<List<Step>> = [
  on_ridge([:report(0, 4), :report(1, 7), :report(2, 11), :report(2, 14)]),
  on_ridge([:report(0, 4), :tallest(0, 2), :clears(10), :tallest(1, 2)]),
]

test "a report that's acknowledged during a compaction outlasts the old log" {
  with_server(() => {
    approach_compaction()
    wait_for_compaction()
    expect_batch("crew", [("REPORT ridge 340 9", "OK"), ("TALLEST lake 0 9999", "HEIGHT 2")])
    expect lake_file_count() == 2
    expect becomes_true(5s, () => lake_file_count() == 1)

    set_disk_fault(:ok)
    power_loss()
    start([])
    expect send("planner", "TALLEST ridge 340 340") == "HEIGHT 9"
    check_lake()
  })
}

test "aliases from before and during a compaction outlast the old log" {
  with_server(() => {
    expect_accepted("planner", ["REPORT ridge 1 8", "ALIAS hop ridge", "REPORT creek 2 9"])
    approach_compaction()
    wait_for_compaction()
    expect send("planner-2", "ALIAS ridge creek") == "OK"
    expect lake_file_count() == 2
    expect becomes_true(5s, () => lake_file_count() == 1)

    set_disk_fault(:ok)
    power_loss()
    start([])
    for name in ["hop", "ridge", "creek"] {
      expect_batch("auditor", [
        ("TALLEST {name} 1 1", "HEIGHT 8"),
        ("TALLEST {name} 2 2", "HEIGHT 9"),
      ])
    }
  })
}

// A compaction's last syncs hold up this test too, so only the next one can crash the server there.
test "a crash in the middle of a compaction loses no acknowledged report" {
  with_server(() => {
    approach_compaction()
    delay = 100ms * each(0..4)
    is_power_loss = each(false, true)
    (calls, _) = tasks.all(
      () => run_clients(crew_and_planner),
      () => {
        wait_for_compaction()
        wait(delay)
        expect lake_file_count() == 2
        if is_power_loss { power_loss() } else { kill() }
      },
    )
    expect calls.any(call => call.result == "OK")

    set_disk_fault(:ok)
    start([])
    check_history(calls)
    check_lake()
  })
}

test "whatever fails during a compaction, no acknowledged report is lost" {
  with_server(() => {
    approach_compaction()
    writes = count_writes_containing("lake")
    calls = simulate(() => {
      (calls, _) = tasks.all(() => run_clients(crew_and_planner), () => wait(3s))

      // The faults only reach the compaction if all of it happens in here.
      if not Sim.is_varied() {
        expect count_writes_containing("lake") > writes and lake_file_count() == 1
      }

      calls
    })

    set_disk_fault(:ok)
    power_loss()
    start([])
    check_history(calls)
    check_lake()
  })
}
