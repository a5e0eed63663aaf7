// Handles one connection. Lines that arrive together, as when a crew resends its backlog, are run
// as one batch, so that they share one wait for the disk.
import net
import tasks
import server/listener
import server/state_machine
import ./protocol { Mistake, max_line_size }
import ./state { Engine, Request }

const max_batch_size = 256  // Other clients wait while the engine runs a batch.

pub const options: listener.Options = listener.Options {
  idle_timeout: 30m,  // A crew may walk for a long time between obstacles.
  read_timeout: 1m,
  shutdown_timeout: 10s,
  files_per_connection: 0,
  memory_per_connection: 256 << 10,
  limits: tasks.Limits { cpu: :per_slice(10s), memory: 4 << 20 },
}

// Some requests, and the mistake in the line after them if that's what ended the batch.
type Batch { requests: List<Request>, mistake: Mistake? = none }

pub fn handle_connection(edit connection: listener.Connection) {
  loop {
    connection.mark_idle()
    Batch { requests, mistake } = read_batch(edit connection)
    for reply in state_machine.call_all(Engine, requests) {
      connection.send("{protocol.format_reply(reply)}\n")
    }

    if mistake is some(found) {
      connection.send("{found.reply}\n")

      // The client may be speaking some other protocol, whose later lines mustn't be run.
      if found is :unknown { return }
    }

    connection.flush()
  }
}

// Waits for one line, and also takes those that have already arrived behind it.
fn read_batch(edit connection: listener.Connection) -> Batch {
  var requests = List<Request>()
  loop {
    line = connection.read_line(max_line_size)
    if not line.trim().is_empty() {
      request = protocol.parse(line) catch mistake { return Batch { requests, mistake } }
      is_last = is_slow(request)
      requests.push(request)
      if is_last { return Batch { requests } }
    }

    if requests.size == max_batch_size or not has_next_line(connection) {
      return Batch { requests }
    }
  }
}

// A question about a link looks at every obstacle in its stretch. A whole batch of those could hold
// up its own first reply, and every other client, for seconds.
fn is_slow(request: Request) -> Bool {
  match request {
    :execute(_) | :look_up(:tallest(_, _) | :clears(_, _)) => false
    :look_up(:sight(_, _) | :blockers(_, _) | :mast(_, _)) => true
  }
}

// A line that's unfinished or too long doesn't count, since reading it could end the connection
// before the earlier ones were answered.
fn has_next_line(connection: listener.Connection) -> Bool {
  connection.buffered().first_items(max_line_size + 1).has('\n')
}

pub fn send_goodbye(socket: net.Conn, reason: listener.EndReason) {
  match reason {
    :full => _ = Net.write(socket, "RETRY too many connections\n")
    :too_long => _ = Net.write(socket, "ERR line too long\n")
    :draining | :idle | :stopped(_) | :closed | :aborted => {}
  }
}
