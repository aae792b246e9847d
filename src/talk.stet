// Handles one connection. Its first line says what kind of client it is.
import net
import tasks
import server/listener { Connection }
import ./capacity
import ./hub { Hub, ToolId }
import ./memory { bank_size }
import ./pace { Reviewer, piece_size, tick }
import ./parse

const max_line_size = 2 * bank_size + 64  // enough to write a whole bank, in hexadecimal
const catch_up_time = 5m                  // for a dismissed tool to read what it has been sent
const max_publish_wait = 5s               // for the last emulator to make way
const outboxes_changed = tasks.Notify.new()
const emulator_left = tasks.Notify.new()

pub const options: listener.Options = listener.Options {
  shutdown_timeout: 4s,
  idle_timeout: 60s,
  read_timeout: 60s,
  write_timeout: 60s,
  files_per_connection: 0,
  memory_per_connection: capacity.memory_per_connection,
  limits: tasks.Limits { cpu: :per_slice(10s), memory: capacity.memory_limit_of_task },
}

pub shared port SharedHub = Hub {
  attach_emulator,
  detach_emulator,
  apply,
  end_frame,
  add_tool,
  remove_tool,
  answer,
  outbox_level,
  take_outbox,
  note_pace,
  is_ready_for_frame,
}

// However the emulator's connection ends, this is dropped, and that makes way for the next one.
unique type Attachment {} cleanup detach_emulator()

// In the same way, a tool's watches end with its connection.
unique type Subscription { id: ToolId } cleanup SharedHub.remove_tool(id)

// Why the hub ends a tool's connection.
type Dismissal = too_slow | bad_command | too_long

pub fn handle_connection(edit connection: Connection) {
  // Only a client that was let in as the emulator can change the memory or end a frame.
  claim before SharedHub.apply(_) { SharedHub.attach_emulator returned true }
  claim before SharedHub.end_frame(_) { SharedHub.attach_emulator returned true }

  // It stops once it has given up its place, which the next emulator may have by then.
  claim before SharedHub.apply(_) { SharedHub.detach_emulator never called }
  claim before SharedHub.end_frame(_) { SharedHub.detach_emulator never called }

  // A frame waits until every tool that's keeping up has room for it.
  claim before SharedHub.end_frame(_) { last SharedHub.is_ready_for_frame returned true }

  // A tool makes requests and takes messages only under the id that it was given.
  claim before SharedHub.answer(id, _) { last SharedHub.add_tool returned given and given == id }
  claim before SharedHub.take_outbox(id) { last SharedHub.add_tool returned given and given == id }

  // It stops once it has left the hub's table, since a missing tool would end the process.
  claim before SharedHub.answer(_, _) { SharedHub.remove_tool never called }
  claim before SharedHub.outbox_level(_) { SharedHub.remove_tool never called }
  claim before SharedHub.take_outbox(_) { SharedHub.remove_tool never called }
  claim before SharedHub.note_pace(_, _) { SharedHub.remove_tool never called }

  // Taking an outbox clears its mark, so another one would have frames from after the gap.
  claim before SharedHub.take_outbox(_) {
    every SharedHub.take_outbox(_) returned outbox { not outbox.has_overflowed }
  }

  connection.mark_idle()
  match connection.read_line(max_line_size).utf8_lossy().trim() {
    "publish" => serve_emulator(edit connection)
    "subscribe" => serve_tool(edit connection)
    else => connection.send("error bad_command\n")
  }
}

fn serve_emulator(edit connection: Connection) {
  if not attach_when_free() { return connection.send("error busy\n") }
  _attachment = Attachment {}
  outboxes_changed.wake_all()

  // The game may be paused at any byte, since an emulator may buffer its output.
  connection.idle_timeout = forever
  connection.read_timeout = forever
  connection.send("ok\n")
  connection.flush()  // It would otherwise wait for the frames that came behind `publish`.
  loop {
    connection.mark_idle()
    match parse.emulator_line(connection.read_line(max_line_size).utf8_lossy()) {
      some(:event(event)) => SharedHub.apply(event)
      some(:end_frame(number)) => end_frame(number)
      // If the line were skipped, the hub's memory could differ from the game's from then on.
      none => return connection.send("error bad_command\n")
    }
  }
}

// An emulator that has closed keeps its place until the hub has worked through its frames, and its
// successor may be here before then. Returns false if the place isn't free in time.
fn attach_when_free() -> Bool {
  deadline = Clock.monotonic() + max_publish_wait
  while not SharedHub.attach_emulator() {
    time_left = deadline - Clock.monotonic()
    if time_left <= 0s or listener.is_draining() { return false }

    // A shutdown doesn't end this wait, so it's kept short.
    if emulator_left.wait(min(time_left, 250ms)) is :canceled { return false }
  }

  true
}

fn end_frame(number: Int) {
  while not SharedHub.is_ready_for_frame() {
    if tasks.sleep(tick) is not :woke { fail listener.EndReason.draining }
  }

  SharedHub.end_frame(number)
  outboxes_changed.wake_all()

  // The tools get a turn even in a burst of frames.
  _ = tasks.yield_now()
}

fn detach_emulator() {
  SharedHub.detach_emulator()
  outboxes_changed.wake_all()
  emulator_left.wake_all()
}

fn serve_tool(edit connection: Connection) {
  id = SharedHub.add_tool() else return connection.send("error full\n")
  reason = serve_subscription(edit connection, id) catch :too_long { :too_long }
  dismiss(edit connection, reason)
}

// Returns when the tool has to go.
fn serve_subscription(edit connection: Connection, id: ToolId) -> Dismissal {
  _subscription = Subscription { id }
  socket = connection.socket
  tasks.cancel_when(() => exchange_lines(edit connection, id), () => review_pace(socket, id))
}

fn exchange_lines(edit connection: Connection, id: ToolId) -> Dismissal {
  connection.idle_timeout = forever  // A tool may only listen.
  loop {
    outbox = SharedHub.take_outbox(id)
    for message in outbox.messages {
      for piece in message.lines().bytes.chunks(piece_size) { connection.send(piece) }
    }

    if outbox.has_overflowed { return :too_slow }

    connection.mark_idle()
    line = connection.read_line_or(
      max_line_size,
      outboxes_changed,
      () => SharedHub.outbox_level(id) is not :empty,
    ) else continue
    request = parse.request(line.utf8_lossy()) catch mistake {
      // If it isn't even a command, the client may be speaking some other protocol.
      if mistake is :bad_command { return :bad_command }
      connection.send("error {mistake.name}\n")
      continue
    }

    SharedHub.answer(id, request)
  }
}

// Runs beside a tool's connection, so that a slow one is found out before a frame waits for it.
fn review_pace(socket: net.ConnId, id: ToolId) {
  var reviewer = Reviewer(socket)
  while outboxes_changed.wait_until(forever, () => reviewer.is_needed(SharedHub.outbox_level(id))) {
    if tasks.sleep(tick) is not :woke { return }
    SharedHub.note_pace(id, reviewer.review(SharedHub.outbox_level(id)))
  }
}

// A tool that's behind may go on making requests until it has read this far. If one reached a
// closed socket, the system would drop all that's still on its way to the tool, so they're read and
// ignored. A long `close_wait` would do that too, but would hide its errors from an emulator that
// only writes.
fn dismiss(edit connection: Connection, reason: Dismissal) {
  connection.send("error {reason.name}\n")
  connection.flush()
  Net.shutdown(connection.socket)
  connection.evict_when_full = :any_idle
  tasks.limit_waits(catch_up_time, () => {
    loop {
      connection.mark_idle()
      _ = connection.read_some(max_line_size)
    }
  })
}

// The listener calls this whenever a connection ends, unless handle_connection returned normally.
pub fn send_goodbye(socket: net.Conn, reason: listener.EndReason) {
  match reason {
    :full => _ = Net.write(socket, "error full\n")
    :too_long => _ = Net.write(socket, "error too_long\n")
    :draining | :idle | :stopped(_) | :closed | :aborted => {}
  }
}
