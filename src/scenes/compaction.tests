// Compacting the log while crews report.
import sim
import tasks
import server/scenarios {
  becomes_true, count_files_containing, count_writes_containing, kill, power_loss, set_disk_fault,
  start, wait,
}
import ../main { with_server }
import ./helpers { expect_accepted, expect_batch, send }
import ./histories { check_history, run_clients }
import ./model { Step, on_ridge }

with scenarios

const lake_spot_count = 100

// The engine compacts a log of 100 reports after five minutes, so this stops just short of that. It
// slows the disk, so that other things can happen during the compaction.
fn approach_compaction() {
  reports = List.filled_by(lake_spot_count, i => "REPORT lake {i * 9999} {i + 1}")
  expect_accepted("earlier", reports)
  wait(299.5s)
  expect lake_file_count() == 1
  set_disk_fault(:slow(200ms))
}

// This is 2 during a compaction, when the lake is in both the old log and the new snapshot.
fn lake_file_count() -> Int { count_files_containing("lake") }

// This looks more often than `becomes_true`, which would miss the first part.
fn wait_for_compaction() {
  for _ in 0..200 {
    if lake_file_count() == 2 { return }
    wait(10ms)
  }

  panic("the log wasn't compacted")
}

fn check_lake() {
  expect_batch("auditor", List.filled_by(lake_spot_count, i => {
    ("TALLEST lake {i * 9999} {i * 9999}", "HEIGHT {i + 1}")
  }))
}

// Posts 0 and 1 aren't raised again, so nothing would cover up the loss of their reports.
const crew_and_planner: List<List<Step>> = [
  on_ridge([:report(0, 4), :report(1, 7), :report(2, 11), :report(2, 14)]),
  on_ridge([:report(0, 4), :tallest(0, 2), :clears(10), :tallest(1, 2)]),
]

test "a report that's acknowledged during a compaction outlasts the old log" {
  with_server(() => {
    approach_compaction()
    wait_for_compaction()
    expect_batch("crew", [("REPORT ridge 340 9", "OK"), ("TALLEST lake 0 9999", "HEIGHT 2")])
    expect lake_file_count() == 2
    expect becomes_true(5s, () => lake_file_count() == 1)

    set_disk_fault(:ok)
    power_loss()
    start([])
    expect send("planner", "TALLEST ridge 340 340") == "HEIGHT 9"
    check_lake()
  })
}

test "aliases from before and during a compaction outlast the old log" {
  with_server(() => {
    expect_accepted("planner", ["REPORT ridge 1 8", "ALIAS hop ridge", "REPORT creek 2 9"])
    approach_compaction()
    wait_for_compaction()
    expect send("planner-2", "ALIAS ridge creek") == "OK"
    expect lake_file_count() == 2
    expect becomes_true(5s, () => lake_file_count() == 1)

    set_disk_fault(:ok)
    power_loss()
    start([])
    for name in ["hop", "ridge", "creek"] {
      expect_batch("auditor", [
        ("TALLEST {name} 1 1", "HEIGHT 8"),
        ("TALLEST {name} 2 2", "HEIGHT 9"),
      ])
    }
  })
}

// A compaction's last syncs hold up this test too, so only the next one can crash the server there.
test "a crash in the middle of a compaction loses no acknowledged report" {
  with_server(() => {
    approach_compaction()
    delay = 100ms * each(0..4)
    is_power_loss = each(false, true)
    (calls, _) = tasks.all(
      () => run_clients(crew_and_planner),
      () => {
        wait_for_compaction()
        wait(delay)
        expect lake_file_count() == 2
        if is_power_loss { power_loss() } else { kill() }
      },
    )
    expect calls.any(call => call.result == "OK")

    set_disk_fault(:ok)
    start([])
    check_history(calls)
    check_lake()
  })
}

test "whatever fails during a compaction, no acknowledged report is lost" {
  with_server(() => {
    approach_compaction()
    writes = count_writes_containing("lake")
    calls = simulate(() => {
      (calls, _) = tasks.all(() => run_clients(crew_and_planner), () => wait(3s))

      // The faults only reach the compaction if all of it happens in here.
      if not Sim.is_varied() {
        expect count_writes_containing("lake") > writes and lake_file_count() == 1
      }

      calls
    })

    set_disk_fault(:ok)
    power_loss()
    start([])
    check_history(calls)
    check_lake()
  })
}
