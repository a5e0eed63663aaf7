// Runs the commands for backups just as README.md shows them, beside the built server.
import exec
import io
import ./built_server { converse, launch_on, program, start_server, stop_server, wait_to_listen }

const readme: [u8] = embed "../README.md"

// Returns the exit code.
fn run_bash(commands: Text) -> Int {
  exec.run(exec.any_program("bash", ["-c", commands]), exec.Start { error: :inherit }, 1m).code()
}

// Runs the indented lines under one of README.md's headings, and returns their exit code.
fn follow(heading: Str) -> Int {
  text = readme.utf8_lossy()
  rest = text.cut_text("\n### {heading}\n").1 else panic("README.md has nothing on: {heading}")
  commands = rest.cut_text("\n#").0.lines().filter(line => line.starts_with("    "))
  if commands.is_empty() { panic("README.md has no commands for: {heading}") }
  run_bash(commands.join("\n"))
}

const making = "Making a backup"
const checking = "Checking a backup"

fn expect_code(what: Str, code: Int, expected: Int) {
  if code != expected { panic("{what} ended with {code}, and not {expected}") }
}

fn shell(commands: Text) { expect_code(commands, run_bash(commands), 0) }

fn largest_file(folder: Path) -> Path {
  files: List<Path> = io.list_names(folder).map(name => "{folder}/{name}")
  files.max_by(file => io.read(file).size) else panic("{folder} is empty")
}

fn back_up_a_merged_path() {
  server = start_server()
  converse([
    ("REPORT mesa 340 26", "OK"),
    ("ALIAS hop-7 mesa", "OK"),
    ("REPORT butte 3500 29", "OK"),
    ("ALIAS b-2 butte", "OK"),
    ("ALIAS butte hop-7", "OK"),
  ])
  stop_server(server)
  expect_code(making, follow(making), 0)
  expect_code(checking, follow(checking), 0)
  shell("cp -r backup second")

  on_backup = wait_to_listen(launch_on("backup"))
  converse([("TALLEST b-2 0 5000", "HEIGHT 29")])
  stop_server(on_backup)

  file = largest_file("second")
  whole = io.read(file)
  io.save(file, whole[..whole.size - whole.size / 10])
  if exec.wait_for_end(launch_on("second")) is not :exited(4) {
    panic("a short copy wasn't refused")
  }
}

fn main() {
  shell("mkdir tmp && ln -s '{program()}' tmp/main")
  back_up_a_merged_path()
}
