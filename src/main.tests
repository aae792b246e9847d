// These tests run the real main on a simulated network and clock.
import tasks
import server/scenarios { checkpoint, close, send_sigterm, wait, write_bytes }

with scenarios

fn with_server(scenario: fn()) { scenarios.run(main, settings: ["--port", "8090"], scenario) }

// Sends text on the named connection, which stays open, and returns what arrives within a second.
fn send(connection: Str, text: Str) -> Text {
  write_bytes(connection, text, 1s).bytes().utf8_lossy()
}

fn receive(connection: Str) -> Text { send(connection, "") }

// Sends lines from the emulator, and returns what the connection named "tool" is then told.
fn play(lines: Str) -> Text {
  expect send("game", lines) == ""
  receive("tool")
}

// Like `send`, for bytes after which the hub has to close the connection.
fn send_last(connection: Str, bytes: [u8]) -> Text {
  reply = write_bytes(connection, bytes, 1s)
  expect reply.is_closed()
  reply.bytes().utf8_lossy()
}

test "a client has to begin by saying what it is" {
  with_server(() => {
    expect send_last("stranger", "hello\npublish\n") == "error bad_command\n"
  })
}

test "a second emulator is refused until the first has left" {
  with_server(() => {
    expect send("first", "publish\n") == "ok\n"
    expect send_last("second", "publish\n") == "error busy\n"
    expect send_last("third", "publish\n") == "error busy\n"
    close("first")
    wait(1s)
    expect send("fourth", "publish\n") == "ok\n"
  })
}

test "of the emulators that arrive at once, exactly one is let in" {
  with_server(() => {
    replies = simulate(only: [], () => tasks.map_index(3, i => send("game-{i}", "publish\n")))
    expect replies.sorted() == ["error busy\n", "error busy\n", "ok\n"]
  })
}

test "an emulator gets no replies, until a bad line ends its connection" {
  with_server(() => {
    whole_bank = "write 0x8000 {"ab".repeat(0x2000)}\n"
    expect send("game", "publish\nbank 0 1\n{whole_bank}frame 1\n") == "ok\n"
    expect send_last("game", "bank 0 64\n") == "error bad_command\n"
    expect send_last("next", "publish\n{"a".repeat(20_000)}") == "ok\nerror too_long\n"
  })
}

test "a tool follows a value as its object moves, is switched out and comes back" {
  with_server(() => {
    expect send("tool", "subscribe\nwatch hp u16 [0x2000]+4\n") == "offline\nbroken hp\n"
    expect send("game", "publish\n") == "ok\n"
    expect receive("tool") == "online\n"
    expect play("write 0x2000 0030\nwrite 0x3004 6400\nframe 1\n") == "frame 1\nvalue hp 100\nend\n"
    expect play("bank 0 9\nwrite 0x8004 6300\nwrite 0x2000 0080\nframe 2\n")
      == "frame 2\nvalue hp 99\nend\n"
    expect play("bank 0 none\nframe 3\nframe 4\n") == "frame 3\nbroken hp\nend\n"
    expect play("bank 0 9\nframe 5\n") == "frame 5\nvalue hp 99\nend\n"
    expect send("tool", "unwatch hp\n") == "removed hp\n"
    expect play("write 0x8004 00\nframe 6\n") == ""
  })
}

test "a refused request leaves a tool connected, but a line that's no command doesn't" {
  with_server(() => {
    expect send("tool", "subscribe\r\nwatch hp u8 0\r\n") == "offline\nbroken hp\n"
    expect send("tool", "watch hp u8 0\nwatch h/p u8 0\nunwatch mp\n")
      == "error name_taken hp\nerror bad_name\nerror no_such_watch mp\n"
    expect send("tool", "watch {"m".repeat(65)} u8 0\n") == "error bad_name\n"
    expect send("tool", "watch mp u7 0\nwatch mp u8 [0\n") == "error bad_shape\nerror bad_address\n"
    expect send_last("tool", "write 0x2000 01\n") == "error bad_command\n"
  })
}

test "a shutdown doesn't wait for idle clients" {
  with_server(() => {
    expect send("game", "publish\n") == "ok\n"
    expect send("tool", "subscribe\n") == "online\n"
    since = checkpoint()
    send_sigterm()
    expect since.exit_codes() == [0]
    elapsed_ms = checkpoint().at - since.at
    expect elapsed_ms < 1000
  })
}
