// A scene runs the real main on a simulated network and clock. These are about how connections
// begin and end, and scenes/ has the others, by subject.
import server/scenarios { checkpoint, close, send_sigterm, wait, write_bytes }
import ./scenes/clients { ask, play, read_to_end, receive, send, send_last, start_game }

with scenarios

pub fn with_server(scenario: fn()) { scenarios.run(main, settings: ["--port", "8090"], scenario) }

// Like `with_server`, for a hub on a machine that only has room for this many connections.
pub fn with_small_server(max_connections: Int, scenario: fn()) {
  scenarios.run(() => if serve(scenarios.port, 64, max_connections) { 0 } else { 1 }, scenario)
}

type Ending = hang_up | bad_line | not_text | long_line | half_line

fn end_connection(connection: Str, ending: Ending) {
  match ending {
    :hang_up => close(connection)
    :bad_line => expect send_last(connection, "subscribe\nframe 2\n") == "error bad_command\n"
    :not_text => expect send_last(connection, [0xFF, 0, 0xC3, '\n']) == "error bad_command\n"
    :long_line => expect send_last(connection, "a".repeat(20_000)) == "error too_long\n"
    :half_line => expect write_bytes(connection, "frame 2", 65s).is_closed()
  }

  wait(1s)
}

test "a client has to begin by saying what it is" {
  with_server(() => {
    expect send_last("stranger", "hello\npublish\n") == "error bad_command\n"
  })
}

test "a first line that a web page could have sent is closed with no reply" {
  ending = each("\n", "\r\n")
  with_server(() => {
    for line in ["GET / HTTP/1.1", "POST /x HTTP/1.0", "subscribe * HTTP/2"] {
      expect send_last(line, line + ending) == ""
    }

    for line in ["GET", "hello", "GET /", "GET / http/1.1", "GET / HTTP/1.1 x"] {
      expect send_last(line, line + ending) == "error bad_command\n"
    }

    expect send_last("tool", "subscribe\nGET / HTTP/1.1{ending}") == "offline\nerror bad_command\n"
  })
}

test "so is the start of a TLS or a STUN message" {
  tls: List<u8> = [0x16, 3, 1, 2, 0, 1, 0, 1, 0xFC, 3, 3]
  stun = concat([[0, 1, 0, 0, 0x21, 0x12, 0xA4, 0x42], "a".repeat(12)])
  with_server(() => {
    expect send_last("tls", tls) == "" and send_last("stun", stun) == ""
  })
}

test "a line may have 16,448 bytes before its ending, and no more" {
  ending = each("\n", "\r\n")
  with_server(() => {
    expect send("tool", "subscribe".pad_end(16_448) + ending) == "offline\n"
    expect send("tool", "watch x u8 0x2000".pad_end(16_448) + ending) == "broken x\n"
    expect send("game", "publish\n") == "ok\n"
    expect play("frame 1".pad_end(16_448) + ending) == "online\nframe 1\nvalue x 0\nend\n"

    expect send_last("other", "subscribe".pad_end(16_449) + ending) == "error too_long\n"
    expect send_last("game", "write 0x2000 01\n" + "frame 2".pad_end(16_449) + ending)
      == "error too_long\n"
    expect receive("tool") == "offline\n"
    expect send_last("tool", "unwatch x".pad_end(16_449) + ending) == "error too_long\n"
  })
}

test "however an emulator's connection ends, its half frame is dropped and its place is freed" {
  ending = each(Ending.all.filter(way => way != :half_line))  // For an emulator, that's a pause.
  with_server(() => {
    start_game("bank 0 1\nwrite 0x8000 01\nframe 1\nwrite 0x8000 02\n")
    expect ask("watch x u8 0x8000") == "value x 1\n"
    end_connection("game", ending)
    expect receive("tool") == "offline\n"
    expect send("next", "publish\nframe 0\nbank 0 1\nframe 0\n") == "ok\n"
    expect receive("tool") == "online\nframe 0\nbroken x\nend\nframe 0\nvalue x 0\nend\n"
  })
}

test "however a tool's connection ends, it frees its own place and no other" {
  ending = each(Ending.all)
  with_server(() => {
    start_game()
    expect ask("watch x u8 0x2000") == "broken x\n"
    for number in 1..64 { expect send("tool-{number}", "subscribe\n") == "online\n" }
    end_connection("tool-1", ending)
    expect send("late", "subscribe\n") == "online\n"
    expect send_last("extra", "subscribe\n") == "error full\n"
    expect play("frame 1\n") == "frame 1\nvalue x 0\nend\n"
  })
}

test "a tool that shuts down its sending side gets the replies to its whole lines, and is closed" {
  with_server(() => {
    start_game("write 0x2000 07\nframe 0\n")
    leaving = net.connect("127.0.0.1", scenarios.port)
    leaving.add("subscribe\nwatch x u8 0x2000\nunwatch x\nunwatch x")
    Net.shutdown(leaving)
    start = Clock.monotonic()
    expect read_to_end(leaving) == "online\nvalue x 7\nremoved x\n"
    expect Clock.monotonic() - start < 1s
  })
}

test "there's room for 64 tools, and one that leaves frees its place" {
  with_server(() => {
    for number in 0..64 { expect send("tool-{number}", "subscribe\n") == "offline\n" }
    expect send_last("extra", "subscribe\n") == "error full\n"
    close("tool-7")
    wait(1s)
    expect send("late", "subscribe\n") == "offline\n"
  })
}

test "a shutdown doesn't wait for idle clients" {
  with_server(() => {
    start_game()
    since = checkpoint()
    send_sigterm()
    expect since.exit_codes() == [0]
    elapsed_ms = checkpoint().at - since.at
    expect elapsed_ms < 1000
  })
}

test "a shutdown doesn't wait for a waiting emulator, and gives a half line under 4 s" {
  (paused_after, limit_ms) = each(("", 1000), ("write 0x2000 6", 4000))
  sent_behind = each("", "frame 1\nfra")
  with_server(() => {
    start_game()
    expect ask("watch hp u16 0x2000") == "broken hp\n"
    expect play(paused_after) == ""
    expect write_bytes("next", "publish\n" + sent_behind, 10ms).bytes() == ""
    since = checkpoint()
    send_sigterm()
    expect since.exit_codes() == [0]
    elapsed_ms = checkpoint().at - since.at
    expect elapsed_ms < limit_ms
    expect send_last("next", "") == "error busy\n"
  })
}
