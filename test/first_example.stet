// Runs README.md's first example as it's shown, but on a free port and without building again.
import exec
import ./built_server { program, server_port, stop_server, wait_until_listening }
import ./readme

fn bash(commands: Str) -> exec.Command {
  exec.any_program("bash", ["-ec", commands.replace("9000", "{server_port()}")])
}

fn start_first_terminal() -> exec.Child {
  [commands] = readme.blocks_under("Starting the server") else panic("expected one block")
  ["stet build", serve] = commands.lines() else panic("expected a build and a start")
  command = bash("mkdir tmp; ln -s '{program()}' tmp/main; exec {serve}")
  started = exec.start(command, exec.Start { output: :pipe, error: :inherit })
  :started(server) = take started else panic("bash didn't start")
  wait_until_listening(server)
}

fn main() {
  server = start_first_terminal()
  [commands, shown] = readme.blocks_under("Reporting obstacles and checking a link")
    else panic("expected commands and their replies")
  printed = exec.run(bash(commands), exec.Start { error: :inherit }, 1m).output_if_ok()
    else panic("the example failed")
  if printed != "{shown}\n".bytes { panic("the example printed {printed.utf8_lossy()}") }
  stop_server(server)
}
