// These tests run the real main on a simulated network and clock.
import tasks
import server/scenarios { checkpoint, close, send_sigterm, wait, write_bytes }

with scenarios

fn with_server(scenario: fn()) { scenarios.run(main, settings: ["--port", "8090"], scenario) }

// Sends text on the named connection, which stays open, and returns what arrives within a second.
fn send(connection: Str, text: Str) -> Text {
  write_bytes(connection, text, 1s).bytes().utf8_lossy()
}

// Like `send`, for bytes after which the hub has to close the connection.
fn send_last(connection: Str, bytes: [u8]) -> Text {
  reply = write_bytes(connection, bytes, 1s)
  expect reply.is_closed()
  reply.bytes().utf8_lossy()
}

test "a client has to begin by saying what it is" {
  with_server(() => {
    expect send_last("stranger", "hello\npublish\n") == "error bad_command\n"
  })
}

test "a second emulator is refused until the first has left" {
  with_server(() => {
    expect send("first", "publish\n") == "ok\n"
    expect send_last("second", "publish\n") == "error busy\n"
    expect send_last("third", "publish\n") == "error busy\n"
    close("first")
    wait(1s)
    expect send("fourth", "publish\n") == "ok\n"
  })
}

test "of the emulators that arrive at once, exactly one is let in" {
  with_server(() => {
    replies = simulate(only: [], () => tasks.map_index(3, i => send("game-{i}", "publish\n")))
    expect replies.sorted() == ["error busy\n", "error busy\n", "ok\n"]
  })
}

test "an emulator gets no replies, until a bad line ends its connection" {
  with_server(() => {
    whole_bank = "write 0x8000 {"ab".repeat(0x2000)}\n"
    expect send("game", "publish\nbank 0 1\n{whole_bank}frame 1\n") == "ok\n"
    expect send_last("game", "bank 0 64\n") == "error bad_command\n"
    expect send_last("next", "publish\n{"a".repeat(20_000)}") == "ok\nerror too_long\n"
  })
}

test "a shutdown doesn't wait for idle clients" {
  with_server(() => {
    expect send("game", "publish\n") == "ok\n"
    since = checkpoint()
    send_sigterm()
    expect since.exit_codes() == [0]
    elapsed_ms = checkpoint().at - since.at
    expect elapsed_ms < 1000
  })
}
