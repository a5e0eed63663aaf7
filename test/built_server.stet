// How the scripts start the built server and talk to it. The test runner sets PROGRAM and PORT, and
// starts each script in an empty folder.
import exec
import net
import settings
import streams

pub fn server_port() -> net.Port { settings.port("PORT") else panic("PORT isn't set") }

pub fn program() -> Setting { Env.get("PROGRAM") else panic("PROGRAM isn't set") }

// Starts a server on the folder `data`, which it makes if it has to, and waits until it listens.
// `memory` is a limit for the whole process, such as "32M".
pub fn start_server(memory: Setting? = none) -> exec.Child {
  var variables = List<exec.EnvVar>()
  if memory is some(limit) {
    variables.push(exec.EnvVar { name: "STET_MEMORY", value: limit })
  }

  wait_until_listening(spawn_process("data", variables))
}

const data_there = exec.EnvVar { name: "DATA_THERE", value: "1" }

// Like `start_server`, but `folder` has to hold data already.
pub fn start_server_on_existing(folder: Text) -> exec.Child {
  wait_until_listening(spawn_process(folder, [data_there]))
}

// Expects a server to refuse the data in `folder`, and to end with this exit code.
pub fn check_start_refused(folder: Text, code: Int) {
  if exec.wait_for_end(spawn_process(folder, [data_there])) is :exited(found) and found == code {
    return
  }

  panic("a server on {folder} didn't end with {code}")
}

// This returns before the server has loaded its data, or refused to.
fn spawn_process(folder: Text, variables: List<exec.EnvVar>) -> exec.Child {
  command = exec.any_program(program(), ["--listen", "127.0.0.1:{server_port()}", "--data", folder])
  started = exec.start(command, exec.Start { settings: variables, output: :pipe, error: :inherit })
  :started(server) = take started else panic("the server didn't start")
  server
}

pub fn wait_until_listening(take server: exec.Child) -> exec.Child {
  if Exec.stream(server, :output)?.next() is none { panic("the server didn't listen") }
  server
}

pub fn stop_server(server: exec.Child) {
  if exec.stop(server, :term, 30s) is not :exited(0) { panic("the server didn't stop cleanly") }
}

pub fn kill_server(server: exec.Child) { _ = exec.stop(server, :kill, 10s) }

pub type Ending = stopped | killed

pub fn Ending.end(self, take server: exec.Child) {
  match self {
    :stopped => stop_server(server)
    :killed => kill_server(server)
  }
}

// Restarts the server after a kill, which leaves a log to run again, and then after a shutdown,
// which leaves a snapshot. `check` runs after each start, and is told how the last server ended.
// No server is left running.
pub fn restart_both_ways<E>(
  take server: exec.Child,
  memory: Setting? = none,
  check: fn(Ending) fails E,
) {
  kill_server(server)
  for ending in [Ending.killed, :stopped] {
    restarted = start_server(memory)
    check(ending)
    stop_server(restarted)
  }
}

// A request, and the reply that it should get.
pub type Exchange = (Text, Text)

pub type Client { connection: net.Conn, replies: streams.LineReader }

pub fn Client.new() -> Client {
  Client {
    connection: net.connect("127.0.0.1", server_port()),
    replies: streams.LineReader.new(1024),
  }
}

// Sends all the requests, and then reads a reply to each.
pub fn Client.ask(edit self, requests: [Text]) -> List<Text> {
  @connection.add(requests.map(request => "{request}\n").join(""))
  requests.map(request => {
    if not @connection.next_line(edit @replies) { panic("{request} got no reply") }
    @replies.line().utf8_lossy()
  })
}

// Sends all the requests, and then checks each reply.
pub fn Client.check(edit self, exchanges: [Exchange]) {
  for i, reply in @ask(exchanges.map(((request, _)) => request)) {
    (request, expected) = exchanges[i]
    if reply != expected { panic("{request} got {reply}, and not {expected}") }
  }
}

// A client that sent far more than this without reading could end up waiting for the server, while
// the server waited for it.
const batch_size = 1000

// Like `check`, for any number of exchanges.
pub fn Client.check_in_batches(edit self, exchanges: [Exchange]) {
  for batch in exchanges.chunks(batch_size) { @check(batch) }
}

// Sends the request for each number from 1 to `count`. All have to get OK.
pub fn Client.check_accepted(edit self, count: Int, request: fn(Int) -> Text) {
  @check_in_batches(List.filled_by(count, i => (request(i + 1), "OK")))
}

// The numbers of the requests that got OK, and of the first that got RETRY.
pub data Filled { acknowledged: List<Int>, first_refused: Int }

// Sends the request for each number from 0, until a whole batch is told to retry, which has to
// happen before `limit`. Questions have to work throughout, so each batch is followed by
// `read_back` for the latest request that got OK.
pub fn Client.fill_memory(
  edit self,
  limit: Int,
  request: fn(Int) -> Text,
  read_back: fn(Int) -> Exchange,
) -> Filled {
  var acknowledged = List<Int>(), refused = List<Int>()
  for first in 0..limit by batch_size {
    for i, reply in @ask(List.filled_by(batch_size, i => request(first + i))) {
      match reply {
        "OK" => acknowledged.push(first + i)
        "RETRY unavailable" => refused.push(first + i)
        else => panic("{request(first + i)} got {reply}")
      }
    }

    latest = acknowledged.last() else panic("no request was acknowledged")
    @check([read_back(latest)])
    if latest < first { return Filled { acknowledged, first_refused: refused[0] } }
  }

  panic("the server's memory never filled")
}

// Checks the exchanges on a new connection.
pub fn converse(exchanges: [Exchange]) {
  var client = Client()
  client.check(exchanges)
}

pub fn check_time(what: Str, taken: Duration, limit: Duration) {
  if taken > limit { panic("{what} took {taken}") }
}
