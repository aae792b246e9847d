// What the scripts share: starting the built hub, and talking to it over real sockets.
import exec
import net
import settings
import server/listener { Connection }

pub const timeout = 60s
pub const max_line_size = 1 << 20

pub fn port() -> net.Port { settings.port("PORT") else panic("PORT isn't set") }

pub fn command() -> exec.Command {
  exec.any_program(Env.get("PROGRAM") else panic("PROGRAM isn't set"), ["--port", "{port()}"])
}

// Options for a hub whose memory limit is a size such as "128M".
pub fn with_memory(limit: Str) -> exec.Start {
  exec.Start { settings: [exec.any_env("STET_MEMORY", limit)] }
}

pub fn start(memory_limit: Str) -> exec.Child {
  options = exec.Start { ..with_memory(memory_limit), output: :pipe, error: :inherit }
  :started(hub) = exec.start(command(), options) else panic("the hub didn't start")
  if Exec.stream(hub, :output)?.next() is none { panic("the hub didn't start") }
  hub
}

pub fn stop(take hub: exec.Child) {
  if exec.stop(hub, :term, 10s) is not :exited(0) { panic("the hub didn't stop cleanly") }
}

// The connection only borrows its socket, which closes when it's dropped.
pub data Client { socket: net.Conn, connection: Connection }

fn greet(greeting: Str) -> Client {
  socket = net.connect("127.0.0.1", port())
  var connection = listener.wrap_outgoing(socket.id(), timeout)
  connection.send("{greeting}\n")
  Client { socket, connection }
}

pub fn connect(greeting: Str, reply: Str) -> Client {
  var client = greet(greeting)
  hear(edit client.connection, [reply])
  client
}

// Connects 65 tools, and returns those that are let in.
pub fn take_every_place() -> List<Client> {
  var tools = List<Client>()
  for _ in 0..65 {
    var tool = greet("subscribe")
    reply = tool.connection.read_line(max_line_size).utf8_lossy()
    if reply == "online" {
      tools.push(tool)
    } else if reply != "error full" {
      panic("a new tool got {reply}")
    }
  }

  tools
}

// Plays a frame for each number, which it writes at 0x2000, and returns once the hub has seen them
// all. The frames count from 0, and each has to change what's there. A witness takes one of the
// hub's places meanwhile.
pub fn play(edit game: Connection, numbers: [Int]) {
  var witness = connect("subscribe", "online")
  witness.connection.send("watch x u16 0x2000\n")
  _ = witness.connection.read_line(max_line_size)
  for frame, number in numbers {
    game.send("write 0x2000 {u16_hex(number)}\nframe {frame}\n")
    hear(edit witness.connection, ["frame {frame}", "value x {number}", "end"])
  }

  leave(witness)
}

// Returns once the hub has freed the tool's place.
pub fn leave(take tool: Client) {
  Net.shutdown(tool.socket)
  if tool.socket.next() is not none { panic("a tool that was leaving got another line") }
}

pub fn hear(edit connection: Connection, lines: [Str]) {
  for expected in lines {
    line = connection.read_line(max_line_size).utf8_lossy()
    if line != expected { panic("expected {expected}, but got {line}") }
  }
}

// Like `hear`, for text that's too long to take a line at a time and keep up with the hub.
pub fn hear_whole(edit connection: Connection, expected: Str) {
  var rest = expected.bytes
  while not rest.is_empty() {
    piece = connection.read_some(rest.size)
    rest = rest.strip_prefix(piece) else {
      panic("got {piece.first_items(200).utf8_lossy()} for {rest.first_items(200).utf8_lossy()}")
    }
  }
}

pub fn u16_hex(number: Int) -> Text { "{(number % 256).hex(2)}{(number / 256).hex(2)}" }

// What the emulator sends for one frame of a game that keeps its frame's number at 0x2000.
pub fn counting_frame(number: Int) -> Text {
  "write 0x2000 {(number % 256).hex(2)}\nframe {number}\n"
}

// That game's first frames, from frame 0.
pub fn counting_frames(frame_count: Size) -> Text {
  List.filled_by(frame_count, number => counting_frame(number)).join("")
}
