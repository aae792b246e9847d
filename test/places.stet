// Checks that the built hub lets in only the tools that it has the memory for.
import exec
import ./rig { Client, connect, hear, take_every_place, timeout }

fn main() {
  small_hub()
  for (limit, places) in [("120M", 1), ("179M", 1), ("180M", 2), ("3899M", 63), ("4G", 64)] {
    hub = rig.start(limit)
    _game = connect("publish", "ok")
    expect_places(take_every_place(), places)
    rig.stop(hub)
  }

  for limit in ["16M", "119M"] { too_small_hub(limit) }
}

fn small_hub() {
  hub = rig.start("128M")
  var game = connect("publish", "ok"), tools = take_every_place()
  names = List.filled_by(21, number => "c{number}")
  for edit tool in tools {
    for name in names {
      tool.connection.send("collect {name} array 0x2000 1 1024 u8@0\n")
    }

    for name in names { hear(edit tool.connection, ["broken {name}"]) }
  }

  game.connection.send("frame 1\n")
  for edit tool in tools {
    hear(edit tool.connection, ["frame 1"])
    for name in names.sorted() {
      hear(edit tool.connection, ["rows {name} 1024 all"])
      for row in 0..1024 { hear(edit tool.connection, ["row {name} {row} 0"]) }
    }

    hear(edit tool.connection, ["end"])
  }

  expect_places(tools, 1)
  rig.leave(tools.remove(0))
  _ = connect("subscribe", "online")
  rig.stop(hub)
}

fn too_small_hub(limit: Str) {
  outcome = exec.run(rig.command(), rig.with_memory(limit), timeout)
  if outcome.code() != 1 or not outcome.unchecked_output.is_empty() {
    panic("a hub with {limit} didn't refuse to listen")
  }

  if not outcome.error.contains("at least 120 MiB") { panic("a hub with {limit} didn't say why") }
}

fn expect_places(tools: [Client], places: Int) {
  if tools.size != places { panic("{tools.size} tools were let in, and not {places}") }
}
