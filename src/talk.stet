// Handles one connection: it reads each line, parses it, and sends the reply.
import error
import net
import tasks
import server/listener
import server/state_machine
import ./protocol { Request }
import ./state { AlreadyKnown, Engine }

pub const options: listener.Options = listener.Options {
  idle_timeout: 30m,  // A crew may walk for a long time between obstacles.
  read_timeout: 1m,
  shutdown_timeout: 10s,
  files_per_connection: 0,
  limits: tasks.Limits { cpu: :per_slice(10s), memory: 4 << 20 },
}

pub fn handle_connection(edit connection: listener.Connection) {
  loop {
    connection.mark_idle()
    line = connection.read_line(protocol.max_line_size)
    request = protocol.parse(line) catch mistake {
      connection.send("{mistake.reply}\n")

      // The client may be speaking some other protocol, whose later lines mustn't be run.
      if mistake is :unknown { return }
      continue
    }

    connection.send("{reply_to(request)}\n")
  }
}

fn reply_to(request: Request) -> Text {
  {
    match request {
      :report(report) => {
        _ = state_machine.execute(Engine, report)
        "OK"
      }
      :ask(question) => protocol.format_answer(state_machine.look_up(Engine, question))
    }
  } catch e {
    match e {
      AlreadyKnown(_) => "OK"
      error.Error(_) => "RETRY unavailable"
    }
  }
}

pub fn send_goodbye(socket: net.Conn, reason: listener.EndReason) {
  match reason {
    :full => _ = Net.write(socket, "RETRY too many connections\n")
    :too_long => _ = Net.write(socket, "ERR line too long\n")
    :draining | :idle | :stopped(_) | :closed | :aborted => {}
  }
}
