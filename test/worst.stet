// Fills every place of a hub that's short of memory with the heaviest watches, and every other
// connection with a stranger. However many it lets in, it has to serve them all.
import net
import tasks
import ./longest
import ./rig { Client, connect, hear, hear_whole, take_every_place, u16_hex }

const names: List<Text> = longest.names(1024)
const row_count = 21

// The chain's pointers, and then the table that's at its end.
const nodes: List<Int> = List.filled_by(longest.hop_count + 1, hop => longest.node(0x2000, hop))

fn main() {
  for limit in ["128M", "256M", "1G"] {
    for is_half_stalled in [false, true] { play(limit, is_half_stalled) }
  }

  // Here each tool has to wait a long time for its turn, which mustn't count against it.
  play("3900M", false)
}

fn play(limit: Str, is_half_stalled: Bool) {
  hub = rig.start(limit)
  var game = connect("publish", "ok"), tools = take_every_place()
  chain = longest.chain(nodes[0])
  for edit tool in tools {
    for name in names {
      tool.connection.send("collect {name} table {chain} 2 {row_count} u8@0\n")
    }

    for name in names { hear(edit tool.connection, ["broken {name}"]) }
  }

  strangers = List.filled_by(min(100 * tools.size, 600), _ => stranger())
  for window in 0..4 { game.connection.send("bank {window} {window}\n") }
  game.connection.send(longest.links(nodes))
  for frame in 0..=10 { game.connection.send(frame_lines(frame)) }
  reports = List.filled_by(11, frame => report_of(frame))
  tasks.each(edit tools, (at, tool) => {
    if not (is_half_stalled and at % 2 == 1) {
      for report in reports { hear_whole(edit tool.connection, report) }
    }
  })

  // The emulator still has its place.
  game.connection.send("write {nodes[0]} 0000\nframe 11\n")
  hear(edit tools[0].connection, ["frame 11"])
  if Net.peek(game.socket) is not :quiet { panic("the emulator was dropped") }
  for socket in strangers { Net.close(socket) }
  for tool in tools { Net.close(tool.socket) }
  rig.stop(hub)
}

// A client that stops just short of the longest first line, if the hub has room for it.
fn stranger() -> net.Conn {
  socket = net.connect("127.0.0.1", rig.port())
  _ = Net.write(socket, "a".repeat(16_000))
  socket
}

// Moves every object, and gives it the frame's number.
fn frame_lines(frame: Int) -> Text {
  objects = List.filled_by(row_count, row => 0x8000 + row * 0x500 + frame % 2 * 0x100)
  writes = objects.map(object => "write {object} {frame.hex(2)}\n").join("")
  pointers = objects.map(object => u16_hex(object)).join("")
  "{writes}write {nodes[longest.hop_count]} {pointers}\nframe {frame}\n"
}

fn report_of(frame: Int) -> Text {
  var report = "frame {frame}\n"
  for name in names {
    if frame == 0 { report.add("rows {name} {row_count} all\n") }
    for row in 0..row_count { report.add("row {name} {row} {frame}\n") }
  }

  report + "end\n"
}
