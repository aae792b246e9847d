// Runs the built hub over real sockets, with the most that its limits allow. Each scenario has a
// hub of its own, so any of them can run alone.
import exec
import net
import tasks
import server/listener { Connection }
import ./longest
import ./rig {
  Client, connect, counting_frames, hear, hear_whole, max_line_size, take_every_place, timeout,
  u16_hex,
}

const tool_count = 64
const watch_count = 1024
const bank_count = 64
const chain_start = 0x3000

fn main() {
  second_hub()
  relay_of_emulators()
  quick_restarts()
  eager_emulator()
  burst_of_frames()
  for dismissal in Dismissal.all { dismissed_tool(dismissal) }
  longest_lists()
  for names_banks in [false, true] { fullest_hub(names_banks) }
}

fn second_hub() {
  hub = rig.start("4G")
  if exec.run(rig.command(), timeout: timeout).code() != 1 {
    panic("a hub that can't listen didn't fail")
  }

  rig.stop(hub)
}

// An emulator that ends its side and waits for the hub's end loses no frame, and the next is let
// in.
fn relay_of_emulators() {
  hub = rig.start("4G")
  var tool = connect("subscribe", "offline")
  tool.connection.send("watch count u8 0x2000\n")
  hear(edit tool.connection, ["broken count"])
  for _ in 0..10 {
    var game = connect("publish", "ok")
    game.connection.send(counting_frames(20))
    game.connection.flush()
    Net.shutdown(game.socket)
    if game.socket.next() is not none { panic("the hub answered a frame") }
  }

  for _ in 0..10 {
    hear(edit tool.connection, ["online"])
    for n in 0..20 {
      hear(edit tool.connection, ["frame {n}", "value count {n}", "end"])
    }

    hear(edit tool.connection, ["offline"])
  }

  rig.stop(hub)
}

// An emulator that closes and reconnects at once is let in, and loses no frame, though the hub is
// still working through them when it comes back.
fn quick_restarts() {
  hub = rig.start("4G")
  zeros = " 0".repeat(1023)
  var tool = connect("subscribe", "offline")
  tool.connection.send("watch map u8[1024] 0x2000\n")
  hear(edit tool.connection, ["broken map"])
  for _ in 0..10 {
    var game = connect("publish", "ok")
    game.socket.add(counting_frames(60))
  }

  for _ in 0..10 {
    hear(edit tool.connection, ["online"])
    for n in 0..60 {
      hear(edit tool.connection, ["frame {n}", "value map {n}{zeros}", "end"])
    }

    hear(edit tool.connection, ["offline"])
  }

  tool.connection.send("watch timer u8 0x2000\n")
  hear(edit tool.connection, ["value timer 59"])  // The last emulator's last frame still stands.
  rig.stop(hub)
}

// An emulator's `ok` doesn't wait while the hub works through the frames that came with `publish`.
fn eager_emulator() {
  hub = rig.start("4G")
  var tool = connect("subscribe", "offline")
  tool.connection.send("watch map u8[0x4000] 0x2000\n")
  hear(edit tool.connection, ["broken map"])
  game = net.connect("127.0.0.1", rig.port())
  game.add("publish\n" + counting_frames(60))
  hear(edit tool.connection, ["online", "frame 0"])
  if Net.peek(game) is not :has_input { panic("a frame came before the emulator's ok") }
  Net.shutdown(game)
  while tool.connection.read_line(max_line_size) != "offline" {}
  rig.stop(hub)
}

// A tool that keeps reading gets every frame of a fast-forward, while one that doesn't is dropped.
fn burst_of_frames() {
  hub = rig.start("4G")
  frame_count = 5000
  game = connect("publish", "ok")
  var reader = connect("subscribe", "online"), stalled = connect("subscribe", "online")
  reader.connection.send("watch timer u8 0x2000\n")
  hear(edit reader.connection, ["broken timer"])
  stalled.connection.send("watch ram u8[0x6000] 0x2000\n")
  hear(edit stalled.connection, ["broken ram"])

  started = Clock.monotonic()
  frames = counting_frames(frame_count)
  _ = tasks.all(
    () => {
      for n in 0..frame_count {
        hear(edit reader.connection, ["frame {n}", "value timer {n % 256}", "end"])
      }
    },
    () => game.socket.add(frames.bytes),
  )
  Console.print("{frame_count} small frames took {Clock.monotonic() - started}")
  while stalled.connection.read_line(max_line_size) != "error too_slow" {}
  rig.stop(hub)
}

// Each error with which the hub ends a tool's connection. An outbox holds 42 of these frames.
table Dismissal | frames_played: Int | frames_owed: Int {
  too_slow      | 200                | 42
  bad_command   | 5                  | 5
  too_long      | 5                  | 5
}

// A tool that's behind doesn't know yet that it has been dismissed, so it goes on making requests.
// It still gets whole frames, all that it's owed, and then the reason. Only real sockets show this.
fn dismissed_tool(dismissal: Dismissal) {
  hub = rig.start("4G")
  var game = connect("publish", "ok"), tool = connect("subscribe", "online")
  tool.connection.send("watch ram u8[0x6000] 0x2000\n")
  hear(edit tool.connection, ["broken ram"])
  rig.play(edit game.connection, List.filled_by(dismissal.frames_played, frame => frame))
  match dismissal {
    :too_slow => {}
    :bad_command => tool.connection.send("wacth\n")
    :too_long => tool.connection.send("{"a".repeat(20_000)}\n")
  }

  zeros = " 0".repeat(0x5FFF)
  var heard = 0
  loop {
    // Near the end, the hub may have sent its last line. So this is when the tool dawdles.
    if heard >= dismissal.frames_owed - 5 and heard % 3 == 0 {
      _ = tasks.sleep(3s)
      tool.connection.send("unwatch ram\n")
      tool.connection.flush()
    }

    _ = tasks.sleep(50ms)  // The system would give a fast reader room for all of its frames.
    line = tool.connection.read_line(max_line_size).utf8_lossy()
    if line == "error {dismissal.name}" and heard >= dismissal.frames_owed { break }
    if line != "frame {heard}" { panic("expected frame {heard}, but got {line}") }
    hear(edit tool.connection, ["value ram {heard}{zeros}", "end"])
    heard += 1
  }

  if take_every_place().size != tool_count { panic("a dismissed tool kept its place") }
  rig.stop(hub)
}

// Every tool has as many of the longest lists as it may. Each frame turns them round, so that every
// row changes and the last pointer leads back to the first row.
fn longest_lists() {
  hub = rig.start("4G")
  var game = connect("publish", "ok"), tools = join_every_tool(edit game.connection)
  names = longest.names(21)
  for edit tool in tools {
    for name in names {
      tool.connection.send("collect {name} list 0x2100 0 1024 u8@2\n")
    }

    for name in names { hear(edit tool.connection, ["rows {name} 0 all"]) }
  }

  ring = List.filled_by(1024, n => u16_hex(0x4000 + (n + 1) % 1024 * 4) + u16_hex(n))
  game.connection.send("write 0x4000 {ring.join("")}\n")
  for frame in 0..2 {
    game.connection.send("write 0x2100 {u16_hex(0x4000 + 4 * frame)}\nframe {frame}\n")
    var expected = "frame {frame}\n"
    for name in names {
      if frame == 0 { expected.add("rows {name} 1024 loop\n") }
      for row in 0..1024 { expected.add("row {name} {row} {(row + frame) % 256}\n") }
    }

    expected.add("end\n")
    for edit tool in tools { hear_whole(edit tool.connection, expected) }
  }

  unwatch_all(edit tools, names)
  rig.stop(hub)
}

// Every tool has all the watches and bytes that it may, with the longest names and chains. If the
// watches name banks, they read all 64, which are switched out when a frame ends. Otherwise they
// read the one that was written last.
fn fullest_hub(names_banks: Bool) {
  hub = rig.start("4G")
  var game = connect("publish", "ok"), tools = join_every_tool(edit game.connection)
  names = longest.names(watch_count)
  for edit tool in tools {
    for at, name in names {
      bank_prefix = if names_banks { "{at % bank_count}:" } else { "" }
      tool.connection.send("watch {name} u8[64] {bank_prefix}{longest.chain(chain_start)}+2\n")
    }

    for name in names { hear(edit tool.connection, ["broken {name}"]) }
  }

  for frame in 100..103 {
    started = Clock.monotonic()
    for bank in 0..bank_count { game.connection.send(rewrite_bank(bank, frame)) }
    if names_banks { game.connection.send(show_in_every_window("none")) }
    game.connection.send("frame {frame}\n")

    var expected = "frame {frame}\n"
    for at, name in names {
      bank = if names_banks { at % bank_count } else { bank_count - 1 }
      expected.add("value {name}{" {frame + bank}".repeat(64)}\n")
    }

    expected.add("end\n")
    for edit tool in tools { hear_whole(edit tool.connection, expected) }
    Console.print("the largest frame took {Clock.monotonic() - started}")
  }

  unwatch_all(edit tools, names)
  rig.stop(hub)
}

// Fills a bank with a byte of its own, through window 0. The chain then runs through it by all four
// windows, and every pointer has moved since the last frame.
fn rewrite_bank(bank: Int, frame: Int) -> Text {
  nodes = List.filled_by(longest.hop_count, hop => {
    turn = hop + frame
    longest.node(0x8000 + turn % 4 * 0x2000, turn % longest.hop_count)
  })

  show_in_every_window("{bank}")
    + "write 0x8000 {(frame + bank).hex(2).repeat(0x2000)}\n"
    + longest.links([chain_start] + nodes)
}

fn show_in_every_window(bank: Str) -> Text {
  List.filled_by(4, window => "bank {window} {bank}\n").join("")
}

// Plays a first frame of zeros, and then takes all of the hub's places.
fn join_every_tool(edit game: Connection) -> List<Client> {
  rig.play(edit game, [0])
  List.filled_by(tool_count, _ => connect("subscribe", "online"))
}

fn unwatch_all(edit tools: [Client], names: [Text]) {
  for edit tool in tools {
    for name in names { tool.connection.send("unwatch {name}\n") }
    for name in names { hear(edit tool.connection, ["removed {name}"]) }
  }
}
