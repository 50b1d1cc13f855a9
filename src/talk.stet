// Handles one connection.
import net
import tasks
import server/listener
import server/rules
import ./atlas { database, Edit, Outcome }
import ./protocol

pub const options: listener.Options = listener.Options {
  idle_timeout: 10m,  // People stop to read a map.
  read_timeout: 30s,
  shutdown_timeout: 4s,
  files_per_connection: 0,
  memory_per_connection: 1 << 20,
  limits: tasks.Limits { cpu: :per_slice(10s), memory: 256 << 20 },
}

pub fn handle_connection(edit connection: listener.Connection) {
  loop {
    connection.mark_idle()  // A shutdown doesn't wait for a connection that is between requests.
    line = connection.read_line(protocol.max_line_size)
    request = protocol.parse(line) catch reason {
      connection.send(protocol.refusal_line(reason))

      // The client may be speaking another protocol, so its later lines mustn't run as commands.
      if reason is :unknown_command { return }
      continue
    }

    match request {
      :change(change) => connection.send(protocol.outcome_line(save(change)))
    }
  }
}

// Returns once the edit is on disk.
fn save(change: Edit) -> Outcome {
  database.change(rules.no_caller(), (atlas, _) => atlas.apply(change)) catch e {
    Log.line("can't save an edit: {e}")
    :refused(if e.had_no_effect() { :not_saved } else { :maybe_saved })
  }
}

pub fn send_goodbye(socket: net.Conn, reason: listener.EndReason) {
  line = match reason {
    :full => "BYE full\n"
    :idle => "BYE idle\n"
    :draining => "BYE shutdown\n"
    :too_long => "BYE too_long\n"
    :stopped(_) | :closed | :aborted => return  // These may come partway through a reply.
  }

  _ = Net.write(socket, line)
}
