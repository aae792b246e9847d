// These tests run the real main on a simulated network and clock.
import server/scenarios { checkpoint, close, send_sigterm, wait, write_bytes }
import ./scenes/clients { ask, counting_frame, play, receive, send, send_last, start_game }

with scenarios

pub fn with_server(scenario: fn()) { scenarios.run(main, settings: ["--port", "8090"], scenario) }

// Like `with_server`, for a hub on a machine that only has room for this many connections.
pub fn with_small_server(max_connections: Int, scenario: fn()) {
  scenarios.run(() => if serve(scenarios.port, 64, max_connections) { 0 } else { 1 }, scenario)
}

test "a client has to begin by saying what it is" {
  with_server(() => {
    expect send_last("stranger", "hello\npublish\n") == "error bad_command\n"
  })
}

test "a first line that a web page could have sent is closed with no reply" {
  ending = each("\n", "\r\n")
  with_server(() => {
    for line in ["GET / HTTP/1.1", "POST /x HTTP/1.0", "subscribe * HTTP/2"] {
      expect send_last(line, line + ending) == ""
    }

    for line in ["GET", "hello", "GET /", "GET / http/1.1", "GET / HTTP/1.1 x"] {
      expect send_last(line, line + ending) == "error bad_command\n"
    }

    expect send_last("tool", "subscribe\nGET / HTTP/1.1{ending}") == "offline\nerror bad_command\n"
  })
}

test "so is the start of a TLS or a STUN message" {
  tls: List<u8> = [0x16, 3, 1, 2, 0, 1, 0, 1, 0xFC, 3, 3]
  stun = concat([[0, 1, 0, 0, 0x21, 0x12, 0xA4, 0x42], "a".repeat(12)])
  with_server(() => {
    expect send_last("tls", tls) == "" and send_last("stun", stun) == ""
  })
}

test "a line may have 16,448 bytes before its ending, and no more" {
  ending = each("\n", "\r\n")
  with_server(() => {
    expect send("tool", "subscribe".pad_end(16_448) + ending) == "offline\n"
    expect send("tool", "watch x u8 0x2000".pad_end(16_448) + ending) == "broken x\n"
    expect send("game", "publish\n") == "ok\n"
    expect play("frame 1".pad_end(16_448) + ending) == "online\nframe 1\nvalue x 0\nend\n"

    expect send_last("other", "subscribe".pad_end(16_449) + ending) == "error too_long\n"
    expect send_last("game", "write 0x2000 01\n" + "frame 2".pad_end(16_449) + ending)
      == "error too_long\n"
    expect receive("tool") == "offline\n"
    expect send_last("tool", "unwatch x".pad_end(16_449) + ending) == "error too_long\n"
  })
}

test "a tool follows a value as its object moves, is switched out and comes back" {
  with_server(() => {
    expect send("tool", "subscribe\nwatch hp u16 [0x2000]+4\n") == "offline\nbroken hp\n"
    expect send("game", "publish\n") == "ok\n"
    expect receive("tool") == "online\n"
    expect play("write 0x2000 0030\nwrite 0x3004 6400\nframe 1\n") == "frame 1\nvalue hp 100\nend\n"
    expect play("bank 0 9\nwrite 0x8004 6300\nwrite 0x2000 0080\nframe 2\n")
      == "frame 2\nvalue hp 99\nend\n"
    expect play("bank 0 none\nframe 3\nframe 4\n") == "frame 3\nbroken hp\nend\n"
    expect play("bank 0 9\nframe 5\n") == "frame 5\nvalue hp 99\nend\n"
    expect send("tool", "unwatch hp\n") == "removed hp\n"
    expect play("write 0x8004 00\nframe 6\n") == ""
  })
}

test "a refused request leaves a tool connected, but a line that's no command doesn't" {
  with_server(() => {
    expect send("tool", "subscribe\r\nwatch hp u8 0\r\n") == "offline\nbroken hp\n"
    expect send("tool", "watch hp u8 0\nwatch h/p u8 0\nunwatch mp\n")
      == "error name_taken hp\nerror bad_name\nerror no_such_watch mp\n"
    expect send("tool", "watch {"m".repeat(65)} u8 0\n") == "error bad_name\n"
    expect send("tool", "watch mp u7 0\nwatch mp u8 [0\n") == "error bad_shape\nerror bad_address\n"
    expect send_last("tool", "write 0x2000 01\n") == "error bad_command\n"
  })
}

test "nothing shows until its frame ends, even to a watch that's added meanwhile" {
  with_server(() => {
    start_game("write 0x2000 01\nframe 1\nwrite 0x2000 02\n")
    expect ask("watch x u8 0x2000") == "value x 1\n"
    expect play("write 0x2000 01\nframe 2\nwrite 0x2000 03\n") == ""
    expect play("write 0x2000 04\nframe 3") == ""
    expect play("0\n") == "frame 30\nvalue x 4\nend\n"
  })
}

test "a frame that the emulator never finishes is never shown, and watches outlive the emulator" {
  with_server(() => {
    start_game("write 0x2000 01\nframe 9\nwrite 0x2000 02\nframe 1")
    expect ask("watch x u8 0x2000") == "value x 1\n"
    close("game")
    expect receive("tool") == "offline\n"
    expect send("game", "publish\n") == "ok\n"
    expect send("tool", "watch y u8 0x2000\n") == "online\nvalue y 1\n"
    expect play("frame 0\n") == "frame 0\nvalue x 0\nvalue y 0\nend\n"
  })
}

type Ending = hang_up | bad_line | not_text | long_line | half_line

fn end_connection(connection: Str, ending: Ending) {
  match ending {
    :hang_up => close(connection)
    :bad_line => expect send_last(connection, "subscribe\nframe 2\n") == "error bad_command\n"
    :not_text => expect send_last(connection, [0xFF, 0, 0xC3, '\n']) == "error bad_command\n"
    :long_line => expect send_last(connection, "a".repeat(20_000)) == "error too_long\n"
    :half_line => expect write_bytes(connection, "frame 2", 65s).is_closed()
  }

  wait(1s)
}

test "however an emulator's connection ends, its half frame is dropped and its place is freed" {
  ending = each(Ending.all.filter(way => way != :half_line))  // For an emulator, that's a pause.
  with_server(() => {
    start_game("bank 0 1\nwrite 0x8000 01\nframe 1\nwrite 0x8000 02\n")
    expect ask("watch x u8 0x8000") == "value x 1\n"
    end_connection("game", ending)
    expect receive("tool") == "offline\n"
    expect send("next", "publish\nframe 0\nbank 0 1\nframe 0\n") == "ok\n"
    expect receive("tool") == "online\nframe 0\nbroken x\nend\nframe 0\nvalue x 0\nend\n"
  })
}

test "however a tool's connection ends, it frees its own place and no other" {
  ending = each(Ending.all)
  with_server(() => {
    start_game()
    expect ask("watch x u8 0x2000") == "broken x\n"
    for number in 1..64 { expect send("tool-{number}", "subscribe\n") == "online\n" }
    end_connection("tool-1", ending)
    expect send("late", "subscribe\n") == "online\n"
    expect send_last("extra", "subscribe\n") == "error full\n"
    expect play("frame 1\n") == "frame 1\nvalue x 0\nend\n"
  })
}

test "a paused game and a silent tool stay connected" {
  (before, after) = each(("", "frame 1\n"), ("fra", "me 1\n"))
  with_server(() => {
    start_game(before)
    expect ask("watch x u8 0x2000") == "broken x\n"
    wait(2h, jumps: 10)
    expect play(after) == "frame 1\nvalue x 0\nend\n"
  })
}

test "a game that stops at a breakpoint partway through a line goes on an hour later" {
  with_server(() => {
    start_game()
    expect ask("watch hp u16 0x2000") == "broken hp\n"
    expect play("write 0x2000 6400\nframe 1\nwrite 0x2000 63") == "frame 1\nvalue hp 100\nend\n"
    wait(1h, jumps: 10)
    expect receive("tool") == ""
    expect play("01\nframe 2\n") == "frame 2\nvalue hp 355\nend\n"
  })
}

test "a game that's closed at a breakpoint loses its half line, and frees its place" {
  with_server(() => {
    start_game()
    expect ask("watch hp u16 0x2000") == "broken hp\n"
    expect play("write 0x2000 6400\nframe 1") == ""
    wait(10m)
    expect receive("tool") == ""
    close("game")
    expect receive("tool") == "offline\n"
    expect send("next", "publish\n") == "ok\n"
  })
}

test "a game may pause at every byte, for any time, and its tool gets just the same" {
  pause = each(0s, 61s, 24h * 30)  // The last adds up to 10 years, and `forever` is 31.
  frames = [
    ("write 0x2000 0030\nwrite 0x3004 6400\nframe 1\n", "frame 1\nvalue hp 100\nend\n"),
    (
      "bank 0 19\r\nwrite 0x8004 6301\r\nwrite 0x2000 0080\r\nframe 20\r\n",
      "frame 20\nvalue hp 355\nend\n",
    ),
    ("bank 0 none\nframe 3\n", "frame 3\nbroken hp\nend\n"),
  ]
  with_server(() => {
    start_game()
    expect ask("watch hp u16 [0x2000]+4") == "broken hp\n"
    for (lines, report) in frames {
      for at in 0..lines.size {
        wait(pause, jumps: 2)
        expect play(lines[at..at + 1]) == if at == lines.size - 1 { report } else { "" }
      }
    }
  })
}

test "a pause doesn't change how long a game's line may be" {
  size = each(16_448, 16_449)
  line = "frame 1".pad_end(size) + each("\n", "\r\n")
  at = each(1, 16_448)
  with_server(() => {
    start_game()
    expect ask("watch hp u16 0x2000") == "broken hp\n"
    expect play(line[..at]) == ""
    wait(1h, jumps: 2)
    if size == 16_448 {
      expect play(line[at..line.size - 1]) == ""
      wait(1h, jumps: 2)
      expect play("\n") == "frame 1\nvalue hp 0\nend\n"
    } else {
      expect send_last("game", line[at..]) == "error too_long\n"
      expect receive("tool") == "offline\n"
    }
  })
}

test "a paused game isn't dropped to make room, when the hub has run out of connections" {
  (before, after) = each(("", "frame 1\n"), ("fra", "me 1\n"))
  with_small_server(2, () => {
    start_game()
    expect ask("watch hp u16 0x2000") == "broken hp\n"
    expect play("write 0x2000 07\n" + before) == ""
    wait(1h, jumps: 10)
    expect write_bytes("extra", "subscribe\n", 10s).bytes() == "error full\n"
    expect play(after) == "frame 1\nvalue hp 7\nend\n"
  })
}

test "a minute's silence ends a client before its first line, and a tool partway through any" {
  with_server(() => {
    _ = send("client", each("", "publish", "subscribe", "subscribe\nwat"))
    expect not write_bytes("client", "", 55s).is_closed()
    expect write_bytes("client", "", 10s).is_closed()
  })
}

test "a tool gets its frames partway through a line, and they don't put off its timeout" {
  with_server(() => {
    start_game()
    expect send("tool", "watch x u8 0x2000\nwatch y u") == "broken x\n"
    expect play("frame 0\n") == "frame 0\nvalue x 0\nend\n"
    expect send("tool", "8 0x2001\nunwa") == "value y 0\n"
    for n in 1..=5 {
      wait(9s)
      expect play(counting_frame(n)) == "frame {n}\nvalue x {n}\nend\n"
    }

    expect write_bytes("tool", "", 15s).is_closed()
  })
}

test "each tool has names of its own" {
  with_server(() => {
    start_game("write 0x2000 0102\nframe 1\n")
    expect ask("watch x u8 0x2000") == "value x 1\n"
    expect send("other", "subscribe\nwatch x u8 0x2001\n") == "online\nvalue x 2\n"
    expect send("other", "unwatch x\nunwatch x\n") == "removed x\nerror no_such_watch x\n"
    expect play("write 0x2000 0304\nframe 2\n") == "frame 2\nvalue x 3\nend\n"
    expect receive("other") == ""
  })
}

test "there's room for 64 tools, and one that leaves frees its place" {
  with_server(() => {
    for number in 0..64 { expect send("tool-{number}", "subscribe\n") == "offline\n" }
    expect send_last("extra", "subscribe\n") == "error full\n"
    close("tool-7")
    wait(1s)
    expect send("late", "subscribe\n") == "offline\n"
  })
}

test "tools that join while frames arrive each see every frame after their first reading" {
  with_server(() => {
    start_game("frame 0\n")
    heard = simulate(only: [], () => tasks.map_index(4, client => {
      if client > 0 {
        return send("tool-{client}", "subscribe\nwatch x u8 0x2000\n")
      }

      send("game", [1, 2, 3].map(n => "{counting_frame(n)}write 0x2000 FF\n").join(""))
    }))

    frames = [1, 2, 3].map(n => "frame {n}\nvalue x {n}\nend\n")
    possible = List.filled_by(4, first => "online\nvalue x {first}\n{frames[first..].join("")}")
    for client in 1..4 {
      expect possible.has(heard[client] + receive("tool-{client}"))
    }
  })
}

test "a shutdown doesn't wait for idle clients" {
  with_server(() => {
    start_game()
    since = checkpoint()
    send_sigterm()
    expect since.exit_codes() == [0]
    elapsed_ms = checkpoint().at - since.at
    expect elapsed_ms < 1000
  })
}

test "a shutdown doesn't wait for a waiting emulator, and gives a half line under 4 s" {
  (paused_after, limit_ms) = each(("", 1000), ("write 0x2000 6", 4000))
  sent_behind = each("", "frame 1\nfra")
  with_server(() => {
    start_game()
    expect ask("watch hp u16 0x2000") == "broken hp\n"
    expect play(paused_after) == ""
    expect write_bytes("next", "publish\n" + sent_behind, 10ms).bytes() == ""
    since = checkpoint()
    send_sigterm()
    expect since.exit_codes() == [0]
    elapsed_ms = checkpoint().at - since.at
    expect elapsed_ms < limit_ms
    expect send_last("next", "") == "error busy\n"
  })
}
