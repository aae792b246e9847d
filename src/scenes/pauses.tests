// A game may be silent for ever, and other clients only between lines.
import server/scenarios { close, wait, write_bytes }
import ../main { with_server, with_small_server }
import ./clients { ask, counting_frame, play, receive, send, send_last, start_game }

with scenarios

test "a paused game and a silent tool stay connected" {
  (before, after) = each(("", "frame 1\n"), ("fra", "me 1\n"))
  with_server(() => {
    start_game(before)
    expect ask("watch x u8 0x2000") == "broken x\n"
    wait(2h, jumps: 10)
    expect play(after) == "frame 1\nvalue x 0\nend\n"
  })
}

test "a game that stops at a breakpoint partway through a line goes on an hour later" {
  with_server(() => {
    start_game()
    expect ask("watch hp u16 0x2000") == "broken hp\n"
    expect play("write 0x2000 6400\nframe 1\nwrite 0x2000 63") == "frame 1\nvalue hp 100\nend\n"
    wait(1h, jumps: 10)
    expect receive("tool") == ""
    expect play("01\nframe 2\n") == "frame 2\nvalue hp 355\nend\n"
  })
}

test "a game that's closed at a breakpoint loses its half line, and frees its place" {
  with_server(() => {
    start_game()
    expect ask("watch hp u16 0x2000") == "broken hp\n"
    expect play("write 0x2000 6400\nframe 1") == ""
    wait(10m)
    expect receive("tool") == ""
    close("game")
    expect receive("tool") == "offline\n"
    expect send("next", "publish\n") == "ok\n"
  })
}

test "a game may pause at every byte, for any time, and its tool gets just the same" {
  pause = each(0s, 61s, 24h * 30)  // The last adds up to 10 years, and `forever` is 31.
  frames = [
    ("write 0x2000 0030\nwrite 0x3004 6400\nframe 1\n", "frame 1\nvalue hp 100\nend\n"),
    (
      "bank 0 19\r\nwrite 0x8004 6301\r\nwrite 0x2000 0080\r\nframe 20\r\n",
      "frame 20\nvalue hp 355\nend\n",
    ),
    ("bank 0 none\nframe 3\n", "frame 3\nbroken hp\nend\n"),
  ]
  with_server(() => {
    start_game()
    expect ask("watch hp u16 [0x2000]+4") == "broken hp\n"
    for (lines, report) in frames {
      for at in 0..lines.size {
        wait(pause, jumps: 2)
        expect play(lines[at..at + 1]) == if at == lines.size - 1 { report } else { "" }
      }
    }
  })
}

test "a pause doesn't change how long a game's line may be" {
  size = each(16_448, 16_449)
  line = "frame 1".pad_end(size) + each("\n", "\r\n")
  at = each(1, 16_448)
  with_server(() => {
    start_game()
    expect ask("watch hp u16 0x2000") == "broken hp\n"
    expect play(line[..at]) == ""
    wait(1h, jumps: 2)
    if size == 16_448 {
      expect play(line[at..line.size - 1]) == ""
      wait(1h, jumps: 2)
      expect play("\n") == "frame 1\nvalue hp 0\nend\n"
    } else {
      expect send_last("game", line[at..]) == "error too_long\n"
      expect receive("tool") == "offline\n"
    }
  })
}

test "a paused game isn't dropped to make room, when the hub has run out of connections" {
  (before, after) = each(("", "frame 1\n"), ("fra", "me 1\n"))
  with_small_server(2, () => {
    start_game()
    expect ask("watch hp u16 0x2000") == "broken hp\n"
    expect play("write 0x2000 07\n" + before) == ""
    wait(1h, jumps: 10)
    expect write_bytes("extra", "subscribe\n", 10s).bytes() == "error full\n"
    expect play(after) == "frame 1\nvalue hp 7\nend\n"
  })
}

test "a minute's silence ends a client before its first line, and a tool partway through any" {
  with_server(() => {
    _ = send("client", each("", "publish", "subscribe", "subscribe\nwat"))
    expect not write_bytes("client", "", 55s).is_closed()
    expect write_bytes("client", "", 10s).is_closed()
  })
}

test "a tool gets its frames partway through a line, and they don't put off its timeout" {
  with_server(() => {
    start_game()
    expect send("tool", "watch x u8 0x2000\nwatch y u") == "broken x\n"
    expect play("frame 0\n") == "frame 0\nvalue x 0\nend\n"
    expect send("tool", "8 0x2001\nunwa") == "value y 0\n"
    for n in 1..=5 {
      wait(9s)
      expect play(counting_frame(n)) == "frame {n}\nvalue x {n}\nend\n"
    }

    expect write_bytes("tool", "", 15s).is_closed()
  })
}
