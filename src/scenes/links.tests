// Checking a link with SIGHT, BLOCKERS and MAST.
import server/scenarios {
  count_writes_containing, send_sigterm, set_disk_fault, start, write_bytes,
}
import ../main { with_server }
import ./helpers { expect_replies, report_mesa, restart_each_way, send }

with scenarios

test "a link is unsurveyed until its stretch has a report" {
  with_server(() => {
    expect send("planner", "SIGHT mesa 0 40 5000 20 5.8") == "UNSURVEYED"
    report_mesa()
    expect_replies("planner", [
      ("SIGHT mesa 0 40 5000 20 5.8", "CLEAR 2500 21 3.807"),
      ("BLOCKERS mesa 0 40 5000 20 5.8", "BLOCKERS 0"),
      ("CLEARS mesa 20", "NO"),
      ("SIGHT mesa 340.001 40 2499.999 20 5.8", "UNSURVEYED"),
      ("BLOCKERS mesa 340.001 40 2499.999 20 5.8", "UNSURVEYED"),
      ("MAST mesa 340.001 40 2499.999 ? 5.8", "UNSURVEYED"),
      ("SIGHT msea 0 40 5000 20 5.8", "UNSURVEYED"),
      ("BLOCKERS msea 0 40 5000 20 5.8", "UNSURVEYED"),
      ("MAST msea 0 40 5000 ? 5.8", "UNSURVEYED"),
    ])
  })
}

test "a lower frequency needs more room" {
  with_server(() => {
    report_mesa()
    expect_replies("planner", [
      ("SIGHT mesa 0 40 5000 20 0.9", "BLOCKED 2500 21 -3.616"),
      ("MAST mesa 0 40 5000 ? 0.9", "MAST 27.234"),
      ("MAST mesa 0 ? 5000 20 0.9", "MAST 47.234"),
      ("MAST mesa 0 ? 5000 ? 0.9", "MAST 33.617"),
      ("SIGHT mesa 0 40 5000 27.234 0.9", "CLEAR 2500 21 0.001"),
      ("SIGHT mesa 0 40 5000 27.233 0.9", "BLOCKED 2500 21 0"),
    ])
  })
}

test "the worst obstacle needn't be the tallest" {
  with_server(() => {
    report_mesa()
    expect_replies("planner", [
      ("REPORT mesa 4000 23.5", "OK"),
      ("REPORT mesa 4600 19.25", "OK"),
      ("REPORT mesa 4000 10", "OK"),
      ("SIGHT mesa 0 40 5000 20 5.8", "BLOCKED 4000 23.5 -3.596"),
      ("BLOCKERS mesa 0 40 5000 20 5.8", "BLOCKERS 2 4000 23.5 -3.596 4600 19.25 -0.377"),
      ("MAST mesa 0 40 5000 ? 5.8", "MAST 24.497"),
    ])
  })
}

test "an obstacle at an antenna's own spot counts" {
  with_server(() => {
    report_mesa()
    expect_replies("planner", [
      ("SIGHT mesa 2500 21 3000 60 5.8", "BLOCKED 2500 21 0"),
      ("BLOCKERS mesa 2500 21 3000 60 5.8", "BLOCKERS 1 2500 21 0"),
      ("MAST mesa 2500 21 3000 ? 5.8", "NONE"),
      ("SIGHT mesa 2500 21.001 3000 60 5.8", "CLEAR 2500 21 0.001"),
      ("SIGHT mesa 2000 60 2500 21 5.8", "BLOCKED 2500 21 0"),
    ])
  })
}

test "a report of 0 counts after any kind of restart, and bare ground blocks a long link" {
  with_server(() => {
    expect send("crew", "REPORT lake 100 0") == "OK"
    restart_each_way()
    expect_replies("planner", [
      ("SIGHT lake 0 30 40000 30 5.8", "BLOCKED 19920 0 -7.176"),
      ("BLOCKERS lake 0 30 40000 30 5.8", "BLOCKERS 0"),
      ("MAST lake 0 ? 40000 ? 5.8", "MAST 37.177"),
      ("SIGHT lake 200 30 40000 30 5.8", "UNSURVEYED"),
      ("SIGHT lake 0 10000 1000000 10000 0.1", "BLOCKED 499930 0 -5225.499"),
      ("MAST lake 0 ? 1000000 ? 0.1", "NONE"),
    ])
  })
}

test "a bad question about a link is refused, and the connection carries on" {
  with_server(() => {
    report_mesa()
    for line in [
      "SIGHT mesa 5000 20 0 40 5.8",
      "SIGHT mesa 340 40 340 40 5.8",
      "SIGHT mesa 0 40 5000 20 5800",
      "SIGHT mesa 0 40 5000 ? 5.8",
      "MAST mesa 0 40 5000 20 5.8",
    ] {
      expect send("planner", line).starts_with("ERR ")
      expect not write_bytes("planner", "", 1s).is_closed()
    }

    expect send("planner", "TALLEST mesa 0 5000") == "HEIGHT 26"
  })
}

test "questions about links change nothing that's stored" {
  with_server(() => {
    report_mesa()
    questions = ["mesa", "msea"].flat_map(path => [
      "SIGHT {path} 0 40 5000 20 0.9",
      "BLOCKERS {path} 0 40 5000 20 0.9",
      "MAST {path} 0 ? 5000 ? 0.9",
      "SIGHT {path} 350 40 2490 20 0.9",  // The others look at this ground.
    ])
    writes = count_writes_containing("mesa")
    answers = questions.map(question => send("planner", question))
    expect answers[3] == "UNSURVEYED"
    expect count_writes_containing("mesa") == writes

    send_sigterm()
    start([])
    expect count_writes_containing("msea") == 0
    set_disk_fault(:full, optional: true)  // Nothing should run into this.
    expect questions.map(question => send("auditor", question)) == answers
  })
}

test "a question about a link is answered before the lines behind it are run" {
  with_server(() => {
    expect send("crew", "REPORT a 5 0") == "OK"
    (question, answer) = each(
      ("SIGHT a 5 1 9 1 100", "CLEAR 5 0 1"),
      ("BLOCKERS a 5 1 9 1 100", "BLOCKERS 0"),
      ("MAST a 5 ? 9 ? 100", "MAST 0.001"),
    )

    // In one batch, the answer would wait for the report to be saved.
    set_disk_fault(:slow(1s))
    expect write_bytes("planner", "{question}\nREPORT a 5 9\n", 500ms).bytes() == "{answer}\n"
    expect write_bytes("planner", "", 10s).bytes() == "OK\n"
  })
}
