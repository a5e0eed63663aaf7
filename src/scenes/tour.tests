// One long visit to one server, which uses every command on data that has been through an upgrade,
// merges and restarts. Each stage builds on what the earlier ones left.
import io
import server/scenarios { kill, run_command, send_sigterm, start, write_bytes }
import ./helpers { expect_accepted, expect_replies, name_taken, send }
import ./snapshots { with_snapshot }

with scenarios

// Afterward mesa is also b-2, and its greatest height is 29. cove is also pond and k-1, and has 2
// at spot 10, 4 at 50, 0 at 100, 3 at 700 and 6 at 900.
fn merge_earlier_paths() {
  expect_accepted("earlier", [
    "REPORT butte 3000 25",
    "REPORT butte 3500 29",
    "ALIAS b-2 butte",
    "ALIAS butte hop-7",
    "REPORT knoll 50 4",
    "ALIAS k-1 knoll",
    "ALIAS knoll pond",
    "REPORT shore 900 6",
    "ALIAS lake shore",
    "REPORT cove 10 2",
    "ALIAS shore cove",
  ])
}

fn ask_what_clears() {
  expect_replies("planner", [
    ("CLEARS b-2 29", "NO"),
    ("CLEARS b-2 29.001", "YES"),
    ("CLEARS msea 0", "NO"),
    ("CLEARS msea 0.001", "YES"),
  ])
}

fn spell_numbers_oddly() {
  expect_replies("crew", [
    ("REPORT Flat +9e2 .5e1", "OK"),
    ("TALLEST flat 900. 900.000000", "HEIGHT 5"),
    ("REPORT flat 900.0001 9", "ERR spot: use meters from 0 to 1000000, with up to 3 decimals"),
    ("TALLEST flat 900 100", "ERR stretch: give the west end first"),
    ("TALLEST flat 0 1000", "HEIGHT 5"),
  ])
}

// The westmost comes first, though it was reported last.
fn tie_two_reports() {
  expect_replies("crew", [
    ("REPORT flat 100 5", "OK"),
    ("SIGHT flat 0 20 1000 20 5.8", "CLEAR 100 5 13.699"),
    ("BLOCKERS flat 0 6 1000 6 5.8", "BLOCKERS 2 100 5 -0.301 900 5 -0.301"),
    ("MAST flat 0 ? 1000 ? 5.8", "MAST 6.302"),
  ])
}

// A report of 0 that comes by a merge makes a stretch surveyed.
fn merge_in_a_report_of_zero() {
  expect_replies("crew", [
    ("REPORT field 25000 0", "OK"),
    ("SIGHT flat 20000 30 40000 30 5.8", "UNSURVEYED"),
    ("ALIAS field flat", "OK"),
  ])

  links: List<helpers.Exchange> = [
    ("SIGHT flat 20000 30 40000 30 5.8", "CLEAR 29990 0 14.467"),
    ("SIGHT field 0 20 1000 20 5.8", "CLEAR 100 5 13.699"),
  ]
  expect_replies("crew", links)
  kill()
  start([])
  expect_replies("after the kill", links)
  send_sigterm()
  start([])
  expect_replies("after the stop", links)
}

// cove has more names and more spots than flat.
fn merge_into_a_smaller_path() {
  expect send("merger", "ALIAS cove flat") == "OK"
  send_sigterm()
  start([])
  expect_replies("after the merge", [
    ("TALLEST k-1 100 100", "HEIGHT 5"),
    ("TALLEST field 900 900", "HEIGHT 6"),
    ("ALIAS cove mesa", name_taken),
    ("ALIAS flat pond", "OK"),
    ("ALIAS pond mesa", name_taken),
  ])
}

fn misspell_a_command() {
  lines = ["REPORT flat 500 1", "", "REPROT flat 500 9", "REPORT flat 500 8"]
  reply = write_bytes("typist", lines.map(line => "{line}\r\n").join(""), 1s)
  expect reply.bytes() == "OK\nERR unknown command\n"
  expect reply.is_closed()
  expect send("after the typo", "TALLEST flat 500 500") == "HEIGHT 1"
}

fn try_to_start_other_servers() {
  expect run_command("--listen 127.0.0.1:8091").exit_code == 3
  expect run_command("DATA_THERE=1 --listen 127.0.0.1:8091 --data missing").exit_code == 2
  expect io.exists("data") and not io.exists("missing")
  expect run_command("--data other").exit_code == 2
  expect send("last", "TALLEST b-2 0 5000") == "HEIGHT 29"
}

test "a server that has seen merges and restarts answers every command" {
  with_snapshot(snapshots.with_aliases, () => {
    merge_earlier_paths()
    ask_what_clears()
    spell_numbers_oddly()
    tie_two_reports()
    merge_in_a_report_of_zero()
    merge_into_a_smaller_path()
    misspell_a_command()
    try_to_start_other_servers()
  })
}
