// Runs the commands for backups just as README.md shows them, beside the built server.
import exec
import io
import tasks
import ./built_server {
  Client, Ending, check_start_refused, converse, kill_server, program, start_server,
  start_server_on_existing, stop_server,
}
import ./readme

const start_and_stop: [u8] = embed "../start_and_stop.sh"

// Returns the exit code.
fn run_bash(commands: Text) -> Int {
  exec.run(exec.any_program("bash", ["-c", commands]), exec.Start { error: :inherit }, 1m).code()
}

// Runs the commands under one of README.md's headings, and returns their exit code.
fn follow(heading: Str) -> Int { run_bash(readme.blocks_under(heading).join("\n")) }

const making = "Making a backup"
const checking = "Checking a backup"
const restoring = "Restoring a backup"

fn expect_code(what: Str, code: Int, expected: Int) {
  if code != expected { panic("{what} ended with {code}, and not {expected}") }
}

fn shell(commands: Text) { expect_code(commands, run_bash(commands), 0) }

fn largest_file(folder: Path) -> Path {
  files: List<Path> = io.list_names(folder).map(name => "{folder}/{name}")
  files.max_by(file => io.read(file).size) else panic("{folder} is empty")
}

fn back_up_a_merged_path() {
  server = start_server()
  converse([
    ("REPORT mesa 340 26", "OK"),
    ("ALIAS hop-7 mesa", "OK"),
    ("REPORT butte 3500 29", "OK"),
    ("ALIAS b-2 butte", "OK"),
    ("ALIAS butte hop-7", "OK"),
  ])
  stop_server(server)
  expect_code(making, follow(making), 0)
  expect_code(checking, follow(checking), 0)
  shell("cp -r backup second")

  on_backup = start_server_on_existing("backup")
  converse([("TALLEST b-2 0 5000", "HEIGHT 29")])
  stop_server(on_backup)

  file = largest_file("second")
  whole = io.read(file)
  io.save(file, whole[..whole.size - whole.size / 10])
  check_start_refused("second", 4)
}

const crew_count = 4
const path_count = 1000  // for each crew

// Each path gets a report by each of two names, which are then merged, and a third name.
fn survey_paths(crew: Int) {
  var client = Client()
  client.check_accepted(path_count, n => "REPORT site-{crew}-{n} 10 {n}")
  client.check_accepted(path_count, n => "REPORT link-{crew}-{n} 20 {n}.5")
  client.check_accepted(path_count, n => "ALIAS link-{crew}-{n} site-{crew}-{n}")
  client.check_accepted(path_count, n => "ALIAS hop-{crew}-{n} link-{crew}-{n}")
}

fn check_paths(crew: Int) {
  for name in ["site", "link", "hop"] {
    for (spot, fraction) in [(10, ""), (20, ".5")] {
      converse(List.filled_by(path_count, i => {
        ("TALLEST {name}-{crew}-{i + 1} {spot} {spot}", "HEIGHT {i + 1}{fraction}")
      }))
    }
  }
}

// What becomes of the data after its backup is made.
table Mishap | commands: Str {
  harmless   | "true"
  cut_short  | "truncate --size 100 data/*"
  removed    | "rm -r data"
}

fn restore_everything(ending: Ending, mishap: Mishap) {
  first = start_server()
  _ = tasks.map_index(crew_count, crew => survey_paths(crew))
  ending.end(first)
  expect_code(making, follow(making), 0)
  expect_code(checking, follow(checking), 0)

  // A second backup doesn't go over the first.
  second = start_server()
  converse([("REPORT later 1 5", "OK")])
  ending.end(second)
  expect_code("making another", follow(making), 1)

  shell(mishap.commands)
  expect_code(restoring, follow(restoring), 0)
  restored = start_server_on_existing("data")
  for crew in 0..crew_count { check_paths(crew) }
  converse([("TALLEST later 0 9", "HEIGHT 0")])
  stop_server(restored)
}

// Wherever a backup is cut, it fails its check, and isn't put in the data's place.
fn refuse_every_cut(ending: Ending) {
  server = start_server()
  converse([("REPORT mesa 340 26", "OK"), ("ALIAS hop-7 mesa", "OK")])
  ending.end(server)
  expect_code(making, follow(making), 0)

  file = largest_file("backup")
  whole = io.read(file)
  for size in 0..whole.size {
    io.save(file, whole[..size], durable: false)
    expect_code("checking a backup that's cut at {size}", follow(checking), 4)
  }

  for size in [30, 1, 0] {
    shell("truncate --size {size} backup/*")
    expect_code("checking a backup whose files are all cut at {size}", follow(checking), 4)
  }

  io.save(file, whole[..whole.size - 1])
  expect_code("restoring a backup that's cut", follow(restoring), 4)
  kept = start_server_on_existing("data")
  converse([("TALLEST hop-7 0 999", "HEIGHT 26")])
  stop_server(kept)
}

// The commands neither copy nor move the folder of a server that's still running.
fn leave_a_running_server_alone() {
  first = start_server()
  converse([("REPORT mesa 340 26", "OK")])
  expect_code("copying a running server's data", follow(making), 3)
  if io.exists("backup") { panic("a running server's data was copied") }
  stop_server(first)
  expect_code(making, follow(making), 0)

  second = start_server()
  expect_code("restoring under a running server", follow(restoring), 1)
  converse([("REPORT mesa 500 31", "OK")])
  kill_server(second)

  third = start_server_on_existing("data")
  converse([("TALLEST mesa 0 999", "HEIGHT 31")])
  stop_server(third)
}

fn with_no_data<E>(scene: fn() fails E) {
  shell("rm -rf data* backup*")
  scene()
}

fn main() {
  shell("mkdir tmp && ln -s '{program()}' tmp/main")
  io.save("start_and_stop.sh", start_and_stop)
  back_up_a_merged_path()
  with_no_data(() => leave_a_running_server_alone())
  for ending in Ending.all {
    with_no_data(() => refuse_every_cut(ending))
    for mishap in Mishap.all { with_no_data(() => restore_everything(ending, mishap)) }
  }
}
