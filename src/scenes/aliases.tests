// Giving a path more names with ALIAS, and merging two paths.
import server/scenarios { set_disk_fault, wait, write_bytes }
import ../main { with_server }
import ./helpers {
  expect_accepted, expect_batch, expect_replies, name_taken, report_mesa, restart_each_way, send,
}
import ./model { Model, Name, Post, Step, WholeHeight, audit_steps }
import ./snapshots { with_snapshot }

with scenarios

fn check_replies(connection: Str, edit model: Model, steps: [Step]) {
  expect_batch(connection, steps.map(step => (step.line(), model.reply(step))))
}

test "a path goes by its aliases, on every connection and after any kind of restart" {
  with_snapshot(snapshots.before_aliases, () => {
    expect send("first", "SIGHT hop-7 0 40 5000 20 5.8") == "UNSURVEYED"
    expect send("first", "ALIAS hop-7 mesa") == "OK"
    expect_replies("second", [
      ("SIGHT hop-7 0 40 5000 20 5.8", "BLOCKED 4000 23.5 -3.596"),
      ("TALLEST HOP-7 0 5000", "HEIGHT 26"),
      ("CLEARS hop-7 20", "NO"),
      ("REPORT hop-7 3000 27", "OK"),
      ("SIGHT mesa 0 40 5000 20 5.8", "BLOCKED 3000 27 -4.081"),
      (
        "BLOCKERS hop-7 0 40 5000 20 5.8",
        "BLOCKERS 3 3000 27 -4.081 4000 23.5 -3.596 4600 19.25 -0.377",
      ),
      ("MAST hop-7 0 40 5000 ? 5.8", "MAST 26.804"),
    ])
    expect_batch("second", [
      ("alias L-0412 Hop-7", "OK"),
      ("REPORT l-0412 1200 9.5", "OK"),
      ("TALLEST mesa 1000 2000", "HEIGHT 9.5"),
    ])
    expect_replies("second", [
      ("ALIAS hop-7 mesa", "OK"),
      ("ALIAS hop-7 l-0412", "OK"),
      ("ALIAS hop-7 lake", name_taken),
      ("TALLEST hop-7 0 5000", "HEIGHT 27"),
      ("ALIAS pond lkae", "UNSURVEYED"),
      ("ALIAS pond lake", "OK"),
      ("SIGHT pond 0 30 40000 30 5.8", "BLOCKED 19920 0 -7.176"),
    ])

    restart_each_way()
    expect_replies("third", [
      ("TALLEST l-0412 0 5000", "HEIGHT 27"),
      ("REPORT pond 700 3", "OK"),
      ("TALLEST lake 0 1000", "HEIGHT 3"),
    ])
  })
}

test "an alias that's refused changes nothing, and the connection carries on" {
  with_server(() => {
    report_mesa()
    expect_accepted("planner", ["REPORT lake 100 0", "ALIAS hop-7 mesa"])
    for (line, reply) in [
      ("ALIAS butte", "ERR usage: ALIAS name path"),
      ("ALIAS butte mesa lake", "ERR usage: ALIAS name path"),
      ("ALIAS butte/2 mesa", "ERR path: use 1 to 64 letters, digits, dashes, underscores or dots"),
      ("ALIAS butte butte", "UNSURVEYED"),
      ("ALIAS butte msea", "UNSURVEYED"),
      ("ALIAS mesa butte", "UNSURVEYED"),
      ("ALIAS hop-7 msea", "UNSURVEYED"),  // This comes before the name's being taken.
      ("ALIAS hop-7 lake", name_taken),
    ] {
      expect send("planner", line) == reply
      expect not write_bytes("planner", "", 1s).is_closed()
    }

    expect_batch("planner", [("TALLEST butte 0 5000", "HEIGHT 0"), ("REPORT msea 1 2", "OK")])
    restart_each_way()
    for (path, tallest) in [("butte", 0), ("mesa", 26), ("hop-7", 26), ("lake", 0), ("msea", 2)] {
      expect send("auditor", "TALLEST {path} 0 5000") == "HEIGHT {tallest}"
    }
  })
}

test "a path's first name can be given as an alias for itself" {
  with_server(() => {
    report_mesa()
    expect_accepted("planner", ["ALIAS mesa MESA", "ALIAS hop-7 mesa", "ALIAS mesa hop-7"])
    expect_batch("planner", [
      ("TALLEST mesa 0 5000", "HEIGHT 26"),
      ("TALLEST hop-7 0 5000", "HEIGHT 26"),
    ])
  })
}

test "a name that has reports and aliases of its own brings them to the path" {
  with_server(() => {
    report_mesa()
    expect_accepted("crew", ["REPORT hop-7 340 12", "REPORT hop-7 2500 30", "REPORT hop-7 9000 0"])
    expect_replies("crew", [
      ("ALIAS l-0412 hop-7", "OK"),
      ("ALIAS hop-7 mesa", "OK"),
      ("ALIAS l-0412 mesa", "OK"),
    ])

    restart_each_way()
    expect send("planner", "REPORT l-0412 7000 5") == "OK"
    for path in ["mesa", "hop-7", "l-0412"] {
      for (spot, height) in [(340, 26), (2500, 30), (4600, 14), (7000, 5)] {
        expect send("planner", "TALLEST {path} {spot} {spot}") == "HEIGHT {height}"
      }

      expect send("planner", "SIGHT {path} 9000 1 9001 5 100") == "CLEAR 9000 0 1"
    }
  })
}

test "an alias that can't be saved is told to retry and isn't seen, even if it's repeated" {
  with_server(() => {
    report_mesa()
    expect send("planner", "ALIAS hop-7 mesa") == "OK"
    set_disk_fault(:full)
    expect_batch("planner", [
      ("ALIAS butte mesa", "RETRY unavailable"),
      ("ALIAS butte mesa", "RETRY unavailable"),
      ("CLEARS butte 20", "YES"),
    ])
    expect_replies("planner", [
      ("ALIAS hop-7 mesa", "RETRY unavailable"),  // A resend needs room too.
      ("ALIAS butte msea", "RETRY unavailable"),
      ("CLEARS hop-7 20", "NO"),
    ])

    set_disk_fault(:ok)
    wait(10s)
    expect_batch("planner", [("ALIAS butte mesa", "OK"), ("CLEARS butte 20", "NO")])
  })
}

test "a merged path has the reports of both, and its old first name is then an alias" {
  with_snapshot(snapshots.with_aliases, () => {
    expect_accepted("planner", ["REPORT butte 3000 25", "REPORT butte 3500 29"])
    expect_accepted("planner", ["ALIAS b-2 butte", "ALIAS butte hop-7"])
    expect_replies("planner", [
      ("TALLEST b-2 3000 3000", "HEIGHT 27"),
      (
        "BLOCKERS l-0412 0 40 5000 20 5.8",
        "BLOCKERS 4 3500 29 -7.731 3000 27 -4.081 4000 23.5 -3.596 4600 19.25 -0.377",
      ),
      ("ALIAS butte lake", name_taken),
      ("ALIAS b-2 lake", name_taken),
    ])
  })
}

test "only a path's first name can be merged again, also after any kind of restart" {
  with_snapshot(snapshots.with_aliases, () => {
    expect_accepted("crew", ["REPORT knoll 50 4", "ALIAS k-1 knoll", "ALIAS knoll pond"])
    expect_accepted("crew", ["REPORT shore 900 6", "ALIAS lake shore"])

    restart_each_way()
    expect_replies("planner", [
      ("TALLEST k-1 0 1000", "HEIGHT 6"),
      ("TALLEST shore 0 100", "HEIGHT 4"),
      ("ALIAS lake mesa", name_taken),
    ])
    expect_accepted("planner", ["REPORT cove 10 2", "ALIAS shore cove"])
    expect send("planner", "TALLEST pond 0 20") == "HEIGHT 2"
  })
}

test "any aliases, reports and questions get the model's replies, across a restart" (
  surveyed: [(Name, Post, WholeHeight); 3],
  before: [Step; 10],
  after: [Step; 10],
) {
  with_server(() => {
    var model = Model {}
    reports = surveyed.map(((name, post, height)) => Step.by(name, :report(post, height)))
    check_replies("first", edit model, reports + before[..] + audit_steps())
    restart_each_way()
    check_replies("second", edit model, audit_steps() + after[..] + audit_steps())
  })
}
