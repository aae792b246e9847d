// Checks that the built hub drops no tool that reads as fast as it can, however large its frames.
import tasks
import ./longest
import ./rig { Client, connect, counting_frame, hear, hear_whole }

const names: List<Text> = longest.names(21)

fn main() {
  burst()
  eight_readers_and_one_that_stalls()
}

fn burst() {
  hub = rig.start("4G")
  var game = connect("publish", "ok")
  rig.play(edit game.connection, [0])
  var tool = heavy_tool()
  reports = List.filled_by(10, at => report_of(at + 1))
  game.connection.send(List.filled_by(10, at => counting_frame(at + 1)).join(""))
  for report in reports { hear_whole(edit tool.connection, report) }
  tool.connection.send("unwatch x\n")
  hear(edit tool.connection, ["error no_such_watch x"])
  rig.stop(hub)
}

fn eight_readers_and_one_that_stalls() {
  hub = rig.start("4G")
  var game = connect("publish", "ok")
  rig.play(edit game.connection, [0])
  var readers = List.filled_by(8, _ => heavy_tool()), stalled = heavy_tool()
  reports = List.filled_by(100, at => report_of(at + 1))
  _ = tasks.all(
    () => tasks.each(edit readers, (_, tool) => {
      for report in reports { hear_whole(edit tool.connection, report) }
    }),
    () => {
      for frame in 1..=100 {
        game.socket.add(counting_frame(frame))
        _ = tasks.sleep(1s / 60)
      }
    },
  )

  var heard = 0
  while stalled.connection.peek(5) == "frame" {
    hear_whole(edit stalled.connection, reports[heard])
    heard += 1
  }

  hear(edit stalled.connection, ["error too_slow"])

  // An outbox holds 2, and the system may let the two sockets grow to hold 20 more.
  if not (2 <= heard <= 25) { panic("the stalled tool got {heard} frames") }
  rig.stop(hub)
}

// Every row of its collections reads the byte at 0x2000.
fn heavy_tool() -> Client {
  var tool = connect("subscribe", "online")
  for name in names {
    tool.connection.send("collect {name} array 0x2000 0 1024 u8@0\n")
    hear_whole(edit tool.connection, "rows {name} 1024 all\n{rows_of(name, 0)}")
  }

  tool
}

fn report_of(frame: Int) -> Text {
  "frame {frame}\n{names.map(name => rows_of(name, frame)).join("")}end\n"
}

fn rows_of(name: Str, value: Int) -> Text {
  List.filled_by(1024, row => "row {name} {row} {value}\n").join("")
}
