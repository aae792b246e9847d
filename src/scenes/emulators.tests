// Only one emulator has the place at a time, and the next may wait for it.
import net
import tasks
import server/scenarios { close, wait, write_bytes }
import ../main { with_server }
import ./clients {
  ask, counting_frames, counting_reports, play, receive, send, send_last, start_game,
}

with scenarios

type Seconds = Int where 1 <= it <= 8

// An emulator that publishes after `arrival`, and if it's let in, leaves after `stay`.
data Visit { arrival: Seconds, stay: Seconds, exit: Exit }
type Visits = List<Visit> where it.size <= 6

table Exit    | last_words: Str {
  after_frame | ""
  mid_frame   | "write 0x2001 FF\n"
  mid_line    | "write 0x2001 FF\nframe 9"
  bad_line    | "nonsense\nwrite 0x2001 FF\nframe 9\n"
}

// What became of a visit, with its times in tenths of a second.
data Outcome { id: Int, is_let_in: Bool, asked: Int, answered: Int, left: Int }

// The emulator sends one frame behind its `publish`, and another just as it leaves.
fn Visit.run(self, id: Int, start: MonotonicTime) -> Outcome {
  _ = tasks.sleep(1s * @arrival)
  socket = net.connect("127.0.0.1", scenarios.port)
  socket.add("publish\nwrite 0x2000 0{id}\nframe 1\n")
  asked = tenths_since(start)
  reply = (socket.next() else []).utf8_lossy()
  answered = tenths_since(start)
  if reply == "ok\n" {
    _ = tasks.sleep(1s * @stay)
    socket.add("write 0x2000 1{id}\nframe 2\n{@exit.last_words}")
  } else {
    expect reply == "error busy\n" and socket.next() is none
  }

  Outcome { id, is_let_in: reply == "ok\n", asked, answered, left: tenths_since(start) }
}

fn tenths_since(start: MonotonicTime) -> Int { (Clock.monotonic() - start).ms() / 100 }

test "an emulator gets no replies, until a bad line ends its connection" {
  with_server(() => {
    whole_bank = "write 0x8000 {"ab".repeat(0x2000)}\n"
    expect send("game", "publish\nbank 0 1\n{whole_bank}frame 1\n") == "ok\n"
    expect send_last("game", "bank 0 64\n") == "error bad_command\n"
    expect send_last("next", "publish\n{"a".repeat(20_000)}") == "ok\nerror too_long\n"
  })
}

test "a second emulator is refused until the first has left" {
  with_server(() => {
    expect send("first", "publish\n") == "ok\n"
    expect send_last("second", "publish\n", 6s) == "error busy\n"
    expect send_last("third", "publish\n", 6s) == "error busy\n"
    close("first")
    wait(1s)
    expect send("fourth", "publish\n") == "ok\n"
  })
}

test "of the emulators that arrive at once, exactly one is let in" {
  with_server(() => {
    replies = simulate(only: [], () => tasks.map_index(3, i => {
      write_bytes("game-{i}", "publish\n", 6s).bytes().utf8_lossy()
    }))

    expect replies.sorted() == ["error busy\n", "error busy\n", "ok\n"]
  })
}

test "an emulator that's refused changes nothing, even in the middle of a frame" {
  with_server(() => {
    start_game("frame 1\nwrite 0x2000 01\n")
    expect ask("watch x u8 0x2000") == "value x 0\n"
    expect send_last("second", "publish\nwrite 0x2000 02\nframe 9\n", 6s) == "error busy\n"
    expect play("frame 2\n") == "frame 2\nvalue x 1\nend\n"
  })
}

test "an emulator that closes and reconnects at once is let in, after all of its frames" {
  with_server(() => {
    start_game()
    expect ask("watch hp u16 0x2000") == "broken hp\n"
    _ = write_bytes("game", counting_frames(60), 0s)
    close("game")
    expect send("game", "publish\n") == "ok\n"
    expect receive("tool") == counting_reports(60, "hp") + "offline\nonline\n"
    expect play("frame 1\n") == "frame 1\nvalue hp 0\nend\n"
  })
}

test "a waiting emulator holds nobody up, and its lines don't count if it's refused" {
  with_server(() => {
    start_game()
    expect ask("watch hp u16 0x2000") == "broken hp\n"
    expect send("next", "publish\nwrite 0x2000 0900\nframe 9\n") == ""
    _ = write_bytes("game", "write 0x2001 01\nframe 1\n", 0s)
    expect write_bytes("tool", "", 10ms).bytes() == "frame 1\nvalue hp 256\nend\n"
    expect write_bytes("next", "", 3s).bytes() == ""
    expect send_last("next", "") == "error busy\n"
    expect receive("tool") == ""
  })
}

test "a waiting emulator is let in as soon as the place is free, and then its lines count" {
  with_server(() => {
    start_game()
    expect ask("watch hp u16 0x2000") == "broken hp\n"
    expect write_bytes("next", "publish\nwrite 0x2000 0900\nframe 9\n", 3s).bytes() == ""
    _ = write_bytes("game", "write 0x2001 01\n", 0s)
    close("game")
    expect write_bytes("next", "", 10ms).bytes() == "ok\n"
    expect receive("tool") == "offline\nonline\nframe 9\nvalue hp 9\nend\n"
  })
}

test "of two waiting emulators, one is let in, and the other waits out its own 5 s" {
  with_server(() => {
    start_game()
    expect ask("watch hp u16 0x2000") == "broken hp\n"
    start = Clock.monotonic()
    (replies, _) = tasks.all(
      () => tasks.map_index(2, i => {
        reply = write_bytes("next-{i}", "publish\n", 10s)
        ((Clock.monotonic() - start).seconds(), reply.bytes().utf8_lossy(), reply.is_closed())
      }),
      () => {
        wait(2s)
        close("game")
      },
    )
    expect replies.sorted() == [(2, "ok\n", false), (5, "error busy\n", true)]
    expect receive("tool") == "offline\nonline\n"
  })
}

test "a waiting emulator may send more than its socket holds, and shut down its sending side" {
  write_count = each(0, 20)
  with_server(() => {
    start_game()
    expect ask("watch hp u16 0x2000") == "broken hp\n"
    next = net.connect("127.0.0.1", scenarios.port)
    _ = tasks.all(
      () => {
        next.add("publish\n" + "write 0x4000 {"ab".repeat(0x2000)}\n".repeat(write_count))
        next.add("write 0x2000 0900\nframe 9\n")
        Net.shutdown(next)
      },
      () => {
        wait(3s)
        close("game")
      },
    )
    expect (next.next() else []) == "ok\n" and next.next() is none
    expect receive("tool") == "offline\nonline\nframe 9\nvalue hp 9\nend\noffline\n"
  })
}

test "a waiting emulator that has hung up is still let in, and then leaves" {
  with_server(() => {
    start_game("frame 0\n")
    expect ask("watch x u8 0x2000") == "value x 0\n"
    _ = write_bytes("next", "publish\nwrite 0x2000 09\nframe 9\n", 0s)
    close("next")
    wait(1s)
    close("game")
    expect receive("tool") == "offline\nonline\nframe 9\nvalue x 9\nend\noffline\n"
    expect send("third", "publish\n") == "ok\n"
  })
}

test "emulators take turns, and one is refused only after 5 s with no free place" (visits: Visits) {
  with_server(() => {
    expect send("tool", "subscribe\nwatch hp u16 0x2000\n") == "offline\nbroken hp\n"
    start = Clock.monotonic()
    outcomes = tasks.map_index(visits.size, id => visits[id].run(id, start))
    turns = outcomes.filter(outcome => outcome.is_let_in).sorted_by(turn => turn.answered)
    for index in 1..turns.size { expect turns[index - 1].left <= turns[index].answered }
    for outcome in outcomes {
      waited = outcome.answered - outcome.asked
      if outcome.is_let_in { expect waited <= 50 } else { expect waited == 50 }
      for time in outcome.asked..outcome.answered {
        expect turns.any(turn => turn.answered <= time < turn.left)
      }
    }

    var told = ""
    for turn in turns {
      told.add("online\nframe 1\nvalue hp {turn.id}\nend\n")
      told.add("frame 2\nvalue hp {0x10 + turn.id}\nend\noffline\n")
    }

    expect receive("tool") == told
  })
}
