// Plain watches, and the frames in which their values change.
import tasks
import server/scenarios { close }
import ../main { with_server }
import ./clients { ask, changes_in, counting_frame, play, receive, send, send_last, start_game }

with scenarios

test "a tool follows a value as its object moves, is switched out and comes back" {
  with_server(() => {
    expect send("tool", "subscribe\nwatch hp u16 [0x2000]+4\n") == "offline\nbroken hp\n"
    expect send("game", "publish\n") == "ok\n"
    expect receive("tool") == "online\n"
    expect play("write 0x2000 0030\nwrite 0x3004 6400\nframe 1\n") == "frame 1\nvalue hp 100\nend\n"
    expect play("bank 0 9\nwrite 0x8004 6300\nwrite 0x2000 0080\nframe 2\n")
      == "frame 2\nvalue hp 99\nend\n"
    expect play("bank 0 none\nframe 3\nframe 4\n") == "frame 3\nbroken hp\nend\n"
    expect play("bank 0 9\nframe 5\n") == "frame 5\nvalue hp 99\nend\n"
    expect send("tool", "unwatch hp\n") == "removed hp\n"
    expect play("write 0x8004 00\nframe 6\n") == ""
  })
}

test "a refused request leaves a tool connected, but a line that's no command doesn't" {
  with_server(() => {
    expect send("tool", "subscribe\r\nwatch hp u8 0\r\n") == "offline\nbroken hp\n"
    expect send("tool", "watch hp u8 0\nwatch h/p u8 0\nunwatch mp\n")
      == "error name_taken hp\nerror bad_name\nerror no_such_watch mp\n"
    expect send("tool", "watch {"m".repeat(65)} u8 0\n") == "error bad_name\n"
    expect send("tool", "watch mp u7 0\nwatch mp u8 [0\n") == "error bad_shape\nerror bad_address\n"
    expect send_last("tool", "write 0x2000 01\n") == "error bad_command\n"
  })
}

test "each tool has names of its own" {
  with_server(() => {
    start_game("write 0x2000 0102\nframe 1\n")
    expect ask("watch x u8 0x2000") == "value x 1\n"
    expect send("other", "subscribe\nwatch x u8 0x2001\n") == "online\nvalue x 2\n"
    expect send("other", "unwatch x\nunwatch x\n") == "removed x\nerror no_such_watch x\n"
    expect play("write 0x2000 0304\nframe 2\n") == "frame 2\nvalue x 3\nend\n"
    expect receive("other") == ""
  })
}

test "nothing shows until its frame ends, even to a watch that's added meanwhile" {
  with_server(() => {
    start_game("write 0x2000 01\nframe 1\nwrite 0x2000 02\n")
    expect ask("watch x u8 0x2000") == "value x 1\n"
    expect play("write 0x2000 01\nframe 2\nwrite 0x2000 03\n") == ""
    expect play("write 0x2000 04\nframe 3") == ""
    expect play("0\n") == "frame 30\nvalue x 4\nend\n"
  })
}

test "a frame that the emulator never finishes is never shown, and watches outlive the emulator" {
  with_server(() => {
    start_game("write 0x2000 01\nframe 9\nwrite 0x2000 02\nframe 1")
    expect ask("watch x u8 0x2000") == "value x 1\n"
    close("game")
    expect receive("tool") == "offline\n"
    expect send("game", "publish\n") == "ok\n"
    expect send("tool", "watch y u8 0x2000\n") == "online\nvalue y 1\n"
    expect play("frame 0\n") == "frame 0\nvalue x 0\nvalue y 0\nend\n"
  })
}

test "tools that join while frames arrive each see every frame after their first reading" {
  with_server(() => {
    start_game("frame 0\n")
    heard = simulate(only: [], () => tasks.map_index(4, client => {
      if client > 0 {
        return send("tool-{client}", "subscribe\nwatch x u8 0x2000\n")
      }

      send("game", [1, 2, 3].map(n => "{counting_frame(n)}write 0x2000 FF\n").join(""))
    }))

    frames = [1, 2, 3].map(n => "frame {n}\nvalue x {n}\nend\n")
    possible = List.filled_by(4, first => "online\nvalue x {first}\n{frames[first..].join("")}")
    for client in 1..4 {
      expect possible.has(heard[client] + receive("tool-{client}"))
    }
  })
}

test "frame numbers are passed on as they are, even when they repeat or go back" {
  with_server(() => {
    start_game("frame 0\n")
    expect ask("watch x u8 0x2000") == "value x 0\n"
    expect play(
      "write 0x2000 01\nframe 0x10\nwrite 0x2000 02\nframe 16\nwrite 0x2000 01\nframe 3\n"
    ) == "frame 16\nvalue x 1\nend\nframe 16\nvalue x 2\nend\nframe 3\nvalue x 1\nend\n"
  })
}

test "a frame's changes come in the byte order of their names" {
  with_server(() => {
    start_game("frame 0\n")
    for name in ["a", "_", "B", "9", "10", ".", "-"] {
      expect ask("watch {name} u8 0x2000") == "value {name} 0\n"
    }

    expect changes_in(1, "write 0x2000 05\n")
      == ["-", ".", "10", "9", "B", "_", "a"].map(name => "value {name} 5\n").join("")
  })
}

test "the other watches still follow their own bytes once the oldest has been removed" {
  with_server(() => {
    start_game("write 0x2000 0030\nframe 0\n")
    expect ask("watch a u8 0x2100\nwatch b u8 0x2200\nwatch c u8 [0x2000]")
      == "value a 0\nvalue b 0\nvalue c 0\n"
    expect ask("unwatch a\nwatch d u8 0x2100") == "removed a\nvalue d 0\n"
    expect changes_in(1, "write 0x3000 01\n") == "value c 1\n"
    expect changes_in(2, "write 0x2000 0040\nwrite 0x2100 02\n") == "value c 0\nvalue d 2\n"
    expect changes_in(3, "write 0x3000 09\n") is none
    expect changes_in(4, "write 0x4000 04\n") == "value c 4\n"
  })
}

test "a change at or beside a page's last byte reaches just the watches that read it" {
  with_server(() => {
    start_game("frame 0\n")
    expect ask("watch a u8 0x20FE\nwatch b u8 0x20FF\nwatch c u16 0x20FF\nwatch d u8 0x2100")
      == "value a 0\nvalue b 0\nvalue c 0\nvalue d 0\n"
    expect changes_in(1, "write 0x20FF 01\n") == "value b 1\nvalue c 1\n"
    expect changes_in(2, "write 0x2100 02\n") == "value c 513\nvalue d 2\n"
    expect changes_in(3, "write 0x20FE 0301\n") == "value a 3\n"
  })
}

test "a tool that's at both of its limits is given the first reason that applies" {
  with_server(() => {
    start_game("frame 0\n")
    expect send("tool", List.filled_by(1024, n => "watch w{n} u8[64] 0\n").join(""))
      == List.filled_by(1024, n => "broken w{n}\n").join("")
    expect ask("watch w0 u8 0x2000") == "error name_taken w0\n"
    expect ask("watch x u8 0x2000") == "error too_many_watches x\n"
    expect ask("unwatch w0") == "removed w0\n"
    expect ask("watch x u8[65] 0") == "error too_many_bytes x\n"
    expect ask("watch x u8[64] 0") == "broken x\n"
  })
}
