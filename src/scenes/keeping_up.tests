// Tools that read at once, slowly or not at all, and what the hub does about each.
import net
import tasks
import server/listener
import server/scenarios { wait, write_bytes_until }
import ../main { with_server }
import ./clients {
  ask, counting_frame, counting_frames, counting_reports, plain_client, play, read_to_end, send,
  start_game,
}

with scenarios

// A tool's collections of 1,024 rows, whose names have this many characters.
data Appetite { collection_count: CollectionCount, name_size: NameSize }
type CollectionCount = Int where 1 <= it <= 6
type NameSize = Int where 1 <= it <= 64
type Appetites = List<Appetite> where 1 <= it.size <= 2
type FrameGap = Int where 0 <= it <= 20  // in milliseconds

// Returns a tool that has these watches, and has read their replies.
fn collector(collection_count: Size, name_size: Size) -> net.Conn {
  names = List.filled_by(collection_count, number => number.zero_pad(name_size))
  requests = names.map(name => "collect {name} array 0x2000 0 1024 u8@0\n").join("")
  replies = names.map(name => "broken {name}\n").join("")
  plain_client("subscribe\n{requests}", "online\n{replies}")
}

// Leaves "tool" with more to read than its socket holds, though far less than its outbox does.
// Returns all that it's owed.
fn stall_tool() -> Text {
  start_game()
  expect ask("watch ram u8[0x6000] 0x2000") == "broken ram\n"
  expect send("game", counting_frames(4)) == ""
  counting_reports(4, "ram", 0x6000)
}

// Returns a second tool that hasn't read any of these frames.
fn tool_behind_by(frame_count: Size) -> net.Conn {
  socket = plain_client("subscribe\nwatch map u8[1024] 0x2000\n", "online\nbroken map\n")
  _ = play(counting_frames(frame_count))
  socket
}

// Sends counting frames from frame 1, with a gap after each.
fn play_counting_frames(frame_count: Int, gap: Duration, game: net.Conn) {
  for n in 1..=frame_count {
    game.add(counting_frame(n))
    if gap > 0s { _ = tasks.sleep(gap) }
  }
}

// Like `counting_reports`, for a collection whose rows all read the byte at 0x2000.
fn collection_reports(frame_count: Size, size: Size) -> Text {
  var text = ""
  for n in 0..frame_count {
    text.add("frame {n}\n")
    if n == 0 { text.add("rows e {size} all\n") }
    text.add("{row_lines("e", size, n)}end\n")
  }

  text
}

fn row_lines(name: Str, size: Size, value: Int) -> Text {
  List.filled_by(size, row => "row {name} {row} {value}\n").join("")
}

fn expect_to_hear(edit tool: listener.Connection, text: Str) {
  expect tool.read_exact(text.size) == text.bytes
}

// Sends a `watch` every 10 s, and returns whether the hub still had its socket open for the last.
fn request_for(time: Duration, socket: net.Conn) -> Bool {
  for _ in 0..time.seconds() by 10 {
    wait(10s)
    _ = Net.write(socket, "watch x u8 0x2000\n")
  }

  wait(10ms)  // A write to a closed socket only makes the next one fail.
  Net.write(socket, "watch x u8 0x2000\n") is :sent
}

// Reads as fast as it can until it has this frame, and returns the frames' numbers and any error.
fn outline_until(last_frame: Int, socket: net.Conn) -> List<Text> {
  var tool = listener.wrap_outgoing(socket.id(), 60s), outline = List<Text>()
  loop {
    line = tool.read_line(100_000).utf8_lossy()
    if line.starts_with("frame") or line.starts_with("error") { outline.push(line) }
    if line.starts_with("error") or (line == "end" and outline.size == last_frame) {
      return outline
    }
  }
}

// Reads 64 KB after each pause, and returns whether the hub's last words were `error too_slow`.
fn is_dropped_reading_every(pause: Duration, socket: net.Conn) -> Bool {
  var heard = List<u8>()
  while tasks.sleep(pause) is :woke and Net.read(socket, edit heard, 64 << 10) is :ok(_) {}
  heard.ends_with("\nend\nerror too_slow\n")
}

// Of frames that are played every 17 ms from now, how late the latest one is.
fn longest_delay(frame_count: Int, socket: net.Conn) -> Duration {
  start = Clock.monotonic()
  var tool = listener.wrap_outgoing(socket.id(), 60s), longest = 0s
  for n in 1..=frame_count {
    for line in ["frame {n}", "value x {n}", "end"] { expect tool.read_line(100) == line.bytes }
    longest = max(longest, Clock.monotonic() - start - 17ms * (n - 1))
  }

  longest
}

test "tools that take everything as soon as it's sent get every frame" (
  appetites: Appetites,
  gap: FrameGap,
) {
  set_time_limit(120s)
  with_server(() => {
    game = plain_client("publish\n", "ok\n")
    tools = appetites.map(appetite => collector(appetite.collection_count, appetite.name_size))
    (outlines, _) = tasks.all(
      () => tasks.map(tools, tool => outline_until(20, tool)),
      () => play_counting_frames(20, 1ms * gap, game),
    )
    for outline in outlines { expect outline == List.filled_by(20, at => "frame {at + 1}") }
  })
}

// It takes the hub 200 ms to be sure that a tool is slow, and only the largest frames fill half of
// an outbox in that time.
test "a tool that reads slowly is dropped, and delays the others only while it may yet be fast" {
  set_time_limit(120s)
  pause = each(50ms, 300ms)
  (collection_count, frame_count, limit) = each((1, 160, 5ms), (21, 20, 250ms))
  with_server(() => {
    game = plain_client("publish\n", "ok\n")
    slow = collector(collection_count, 64)
    prompt = plain_client("subscribe\nwatch x u8 0x2000\n", "online\nbroken x\n")
    (is_dropped, delay, _) = tasks.all(
      () => is_dropped_reading_every(pause, slow),
      () => longest_delay(frame_count, prompt),
      () => play_counting_frames(frame_count, 17ms, game),
    )
    expect is_dropped and delay < limit
  })
}

test "a tool that has caught up is waited for again" {
  names = List.filled_by(21, number => number.zero_pad(64))
  with_server(() => {
    game = plain_client("publish\nframe 0\n", "ok\n")
    socket = plain_client("subscribe\n", "online\n")
    var tool = listener.wrap_outgoing(socket.id(), 60s)
    for name in names {
      tool.send("collect {name} array 0x2000 0 1024 u8@0\n")
      expect_to_hear(edit tool, "rows {name} 1024 all\n{row_lines(name, 1024, 0)}")
    }

    for (first, last, delay) in [(1, 2, 2s), (3, 22, 0s)] {
      game.add(List.filled_by(last - first + 1, at => counting_frame(first + at)).join(""))
      _ = tasks.sleep(delay)
      for n in first..=last {
        rows = names.map(name => row_lines(name, 1024, n)).join("")
        expect_to_hear(edit tool, "frame {n}\n{rows}end\n")
      }

      wait(1s)
    }

    expect Net.peek(socket) is :quiet
  })
}

test "a tool that stops reading holds nobody up, and is told where its frames stop" {
  with_server(() => {
    start_game()
    expect send("stalled", "subscribe\nwatch ram u8[0x6000] 0x2000\n") == "online\nbroken ram\n"
    expect ask("watch x u8 0x2000") == "broken x\n"
    expect play(counting_frames(60)) == counting_reports(60, "x")

    reply = write_bytes_until("stalled", "", 10s, _ => false)
    heard = reply.bytes().utf8_lossy()
    frame_count = heard.count("end\n")
    expect heard == counting_reports(frame_count, "ram", 0x6000) + "error too_slow\n"
    expect frame_count >= 42 and reply.is_closed()  // An outbox holds 42 of these frames.
  })
}

test "a tool that falls behind on a collection holds nobody up, and gets only whole frames" {
  with_server(() => {
    start_game()
    expect send("stalled", "subscribe\ncollect e array 0x2000 0 1024 u8@0\n")
      == "online\nbroken e\n"
    expect ask("collect e array 0x2000 0 1 u8@0") == "broken e\n"
    expect play(counting_frames(75)) == collection_reports(75, 1)

    reply = write_bytes_until("stalled", "", 10s, _ => false)
    heard = reply.bytes().utf8_lossy()
    frame_count = heard.count("end\n")
    expect heard == collection_reports(frame_count, 1024) + "error too_slow\n"
    expect frame_count >= 60 and reply.is_closed()  // An outbox holds 60 of these frames.
  })
}

test "a tool that reads nothing for just under a minute loses nothing" {
  with_server(() => {
    owed = stall_tool()
    wait(57s)
    expect write_bytes_until("tool", "", 10s, _ => false).bytes().utf8_lossy() == owed
    expect send("tool", "unwatch ram\n") == "removed ram\n"
  })
}

test "a tool that reads nothing for a minute is dropped, with no last message" {
  with_server(() => {
    owed = stall_tool()
    wait(61s)
    reply = write_bytes_until("tool", "", 10s, _ => false)
    expect reply.is_closed()
    expect owed.bytes.starts_with(reply.bytes()) and reply.bytes().size < owed.size
    expect send("next", "subscribe\nwatch x u8 0x2000\n") == "online\nvalue x 3\n"
  })
}

test "a dismissed tool that starts to read after 4 minutes 50 s gets its frames and the reason" {
  (line, reason) = each(("nonsense", "bad_command"), ("a".repeat(20_000), "too_long"))
  with_server(() => {
    start_game()
    expect ask("watch hp u16 0x2000") == "broken hp\n"
    behind = tool_behind_by(5)
    behind.add("{line}\n")
    expect request_for(4m + 50s, behind)
    expect read_to_end(behind) == counting_reports(5, "map", 1024) + "error {reason}\n"
  })
}

test "a dismissed tool that never hangs up is cut off by 5 minutes 30 s" {
  line = each("nonsense", "a".repeat(20_000))
  silence = each(0s, 5m + 20s)
  with_server(() => {
    start_game()
    expect ask("watch hp u16 0x2000") == "broken hp\n"
    behind = tool_behind_by(5)
    behind.add("{line}\n")
    wait(silence)
    expect not request_for(5m + 30s - silence, behind)
  })
}

test "a tool that was too slow has the same 5 minutes" {
  with_server(() => {
    start_game()
    expect ask("watch hp u16 0x2000") == "broken hp\n"
    behind = tool_behind_by(1100)  // An outbox holds 992 of these frames.
    expect read_to_end(behind).ends_with("end\nerror too_slow\n")
    expect request_for(4m + 50s, behind)
    expect not request_for(40s, behind)
  })
}
