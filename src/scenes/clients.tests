// Plays the hub's clients in a scene. A connection has a name, and opens when that's first used.
import net
import server/scenarios { wait, write_bytes }

// Sends text on the named connection, which stays open, and returns what arrives within a second.
pub fn send(connection: Str, text: Str) -> Text {
  write_bytes(connection, text, 1s).bytes().utf8_lossy()
}

pub fn receive(connection: Str) -> Text { send(connection, "") }

// Like `send`, for bytes after which the hub has to close the connection.
pub fn send_last(connection: Str, bytes: [u8], timeout: Duration = 1s) -> Text {
  reply = write_bytes(connection, bytes, timeout)
  expect reply.is_closed()
  reply.bytes().utf8_lossy()
}

// Lets "game" in as the emulator, with these lines behind its `publish`, and then "tool" as a tool.
pub fn start_game(first_lines: Str = "") {
  expect send("game", "publish\n{first_lines}") == "ok\n"
  expect send("tool", "subscribe\n") == "online\n"
}

// Sends one request from "tool", and returns what it's then told.
pub fn ask(request: Str) -> Text { send("tool", "{request}\n") }

// Sends lines from "game", and returns what "tool" is then told.
pub fn play(lines: Str) -> Text {
  expect send("game", lines) == ""
  receive("tool")
}

// Plays a frame with these lines, and returns what "tool" gets between `frame` and `end`.
pub fn changes_in(frame: Int, lines: Str) -> Text? {
  heard = play("{lines}frame {frame}\n")
  if heard == "" { return none }
  expect heard.starts_with("frame {frame}\n") and heard.ends_with("\nend\n")
  heard.trim_prefix("frame {frame}\n").trim_suffix("end\n")
}

// A named connection reads whenever it writes, and each write takes a few milliseconds. A client
// that has to do neither uses a plain socket. This returns one that has sent these first lines and
// had this reply.
pub fn plain_client(lines: Str, reply: Str) -> net.Conn {
  socket = net.connect("127.0.0.1", scenarios.port)
  socket.add(lines)
  wait(1s)
  expect (socket.next() else []) == reply.bytes
  socket
}

pub fn read_to_end(socket: net.Conn) -> Text {
  var heard = ""
  while socket.next() is some(bytes) { heard.add(bytes.utf8_lossy()) }
  heard
}

// What the emulator sends for one frame of a game that keeps its frame's number at 0x2000.
pub fn counting_frame(number: Int) -> Text {
  "write 0x2000 {(number % 256).hex(2)}\nframe {number}\n"
}

// That game's first frames, from frame 0.
pub fn counting_frames(frame_count: Size) -> Text {
  List.filled_by(frame_count, number => counting_frame(number)).join("")
}

// What a tool is told of those frames, if it has one watch of this many items at 0x2000.
pub fn counting_reports(frame_count: Size, name: Str, item_count: Int = 1) -> Text {
  zeros = " 0".repeat(item_count - 1)
  List.filled_by(frame_count, n => "frame {n}\nvalue {name} {n % 256}{zeros}\nend\n").join("")
}
