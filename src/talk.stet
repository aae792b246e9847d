// Handles one connection. Its first line says what kind of client it is.
import net
import tasks
import server/listener { Connection }
import ./hub { Hub }
import ./machine { bank_size }
import ./parse

const max_line_size = 2 * bank_size + 64  // enough to write a whole bank, in hexadecimal

pub const options: listener.Options = listener.Options {
  shutdown_timeout: 4s,
  read_timeout: 60s,
  files_per_connection: 0,
  limits: tasks.Limits { cpu: :per_slice(10s), memory: 1 << 20 },
}

pub shared port SharedHub = Hub { attach_emulator, detach_emulator, apply, end_frame }

// However the emulator's connection ends, this is dropped, and that makes way for the next one.
unique type Attachment {} cleanup SharedHub.detach_emulator()

pub fn handle_connection(edit connection: Connection) {
  connection.mark_idle()
  match connection.read_line(max_line_size).utf8_lossy().trim() {
    "publish" => serve_emulator(edit connection)
    else => connection.send("error bad_command\n")
  }
}

fn serve_emulator(edit connection: Connection) {
  if not SharedHub.attach_emulator() { return connection.send("error busy\n") }
  _attachment = Attachment {}
  connection.idle_timeout = forever  // The game may be paused.
  connection.send("ok\n")
  loop {
    connection.mark_idle()
    match parse.emulator_line(connection.read_line(max_line_size).utf8_lossy()) {
      some(:event(event)) => SharedHub.apply(event)
      some(:end_frame(_)) => SharedHub.end_frame()
      // If the line were skipped, the hub's memory could differ from the game's from then on.
      none => return connection.send("error bad_command\n")
    }
  }
}

// The listener calls this whenever a connection ends, unless handle_connection returned normally.
pub fn send_goodbye(socket: net.Conn, reason: listener.EndReason) {
  match reason {
    :full => _ = Net.write(socket, "error full\n")
    :too_long => _ = Net.write(socket, "error too_long\n")
    :draining | :idle | :stopped(_) | :closed | :aborted => {}
  }
}
