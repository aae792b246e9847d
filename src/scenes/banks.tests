// Addresses that name a bank.
import server/scenarios { close }
import ../main { with_server }
import ./clients { ask, changes_in, play, receive, send, start_game }

with scenarios

test "a watch that names a bank reads it while it's switched out" {
  with_server(() => {
    start_game()
    expect changes_in(1, "bank 0 9\nwrite 0x8004 6400\nbank 0 3\nwrite 0x8004 0700\n") is none
    expect ask("watch hp u16 9:0x8004") == "value hp 100\n"
    expect ask("watch seen u16 0x8004") == "value seen 7\n"
    expect changes_in(2, "bank 0 none\n") == "broken seen\n"
    expect changes_in(3, "bank 0 9\n") == "value seen 100\n"
    expect changes_in(4, "write 0x8004 63\n") == "value hp 99\nvalue seen 99\n"
  })
}

test "a named bank has what the game wrote to it through any window" {
  with_server(() => {
    start_game()
    expect changes_in(1, "") is none
    expect ask("watch t u8 63:0x8010") == "value t 0\n"
    expect changes_in(2, "bank 2 63\nwrite 0xC010 05\nbank 2 none\n") == "value t 5\n"
    expect changes_in(3, "bank 0 62\nwrite 0x8010 06\n") is none
    expect changes_in(4, "bank 3 63\nwrite 0xE010 05\n") is none
  })
}

test "a chain that names a bank is followed through that bank and work RAM" {
  with_server(() => {
    start_game()
    writes = "write 0x2000 00a0\nwrite 0xA000 10a0\nwrite 0xA014 2c01\nwrite 0x3004 0800\n"
    expect changes_in(1, "bank 1 9\n{writes}bank 1 4\n") is none
    expect ask("watch hp u16 9:[[0x2000]]+4") == "value hp 300\n"
    expect changes_in(2, "bank 1 9\nwrite 0xA000 0030\nbank 1 4\n") == "value hp 8\n"
    expect changes_in(3, "write 0x3004 09\n") == "value hp 9\n"
    expect changes_in(4, "write 0x2000 0010\n") == "broken hp\n"
    expect changes_in(5, "bank 1 9\n") is none
    expect changes_in(6, "write 0x2000 00a0\n") == "value hp 9\n"
  })
}

test "a named bank follows work RAM, repeats in each window, and ends at 0xFFFF" {
  with_server(() => {
    start_game()
    expect changes_in(1, "bank 0 1\nwrite 0x7FFF 0102\nwrite 0x9FFF 03\nbank 0 none\n") is none
    expect ask("watch a u8[2] 1:0x7FFF") == "value a 1 2\n"
    expect ask("watch b u8[2] 0x1:0x9FFF") == "value b 3 2\n"
    expect ask("watch c u8 1:0xFFFF") == "value c 3\n"
    expect ask("watch d u16 1:0xFFFF") == "broken d\n"
    expect ask("watch e u8 1:0x1FFF") == "broken e\n"
  })
}

test "a list that names a bank has its pointers and objects there" {
  with_server(() => {
    start_game()
    writes = "write 0x2000 0080\nwrite 0x8000 108007\nwrite 0x8010 000008\n"
    expect changes_in(1, "bank 0 5\n{writes}bank 0 6\n") is none
    expect ask("collect b list 5:0x2000 0 8 u8@2") == "rows b 2 all\nrow b 0 7\nrow b 1 8\n"
    expect changes_in(2, "bank 3 5\nwrite 0xE010 008009\nbank 3 none\n")
      == "rows b 2 loop\nrow b 1 9\n"
  })
}

test "a count follows only its own address" {
  with_server(() => {
    start_game()
    expect changes_in(1, "bank 0 2\nwrite 0x8000 0a0b0c\nbank 0 7\nwrite 0x8000 02\n") is none
    expect ask("collect p array 2:0x8000 1 3 u8@0 u8 7:0x8000")
      == "rows p 2 all\nrow p 0 10\nrow p 1 11\n"
    expect ask("collect q array 2:0x8000 1 3 u8@0 u8 0x8000")
      == "rows q 2 all\nrow q 0 10\nrow q 1 11\n"
    expect changes_in(2, "bank 0 2\n") == "rows q 3 more\nrow q 2 12\n"
    expect changes_in(3, "bank 0 none\n") == "broken q\n"
  })
}

test "a bad bank is a bad address, and leaves the tool connected" {
  with_server(() => {
    start_game()
    expect changes_in(1, "") is none
    for address in ["64:0x8000", "none:0x8000", ":0x8000", "9:", "9:9:0x8000", "[9:0x8000]"] {
      expect ask("watch a u8 {address}") == "error bad_address\n"
    }

    expect ask("watch a u7 64:0x8000") == "error bad_shape\n"
    expect ask("collect a array 0x2000 1 2 u8@0 u8 64:0x8000") == "error bad_address\n"
    expect ask("watch a u8 0:0x8000") == "value a 0\n"
  })
}

test "a named bank is only seen as it stood at a frame's end, even when the emulator changes" {
  with_server(() => {
    start_game()
    expect ask("watch a u8 3:0x8000") == "broken a\n"
    expect changes_in(1, "bank 0 3\nwrite 0x8000 01\n") == "value a 1\n"
    expect play("write 0x8000 02\n") == ""
    expect ask("watch b u8 3:0xA000") == "value b 1\n"
    close("game")
    expect receive("tool") == "offline\n"
    expect send("game", "publish\n") == "ok\n"
    expect ask("watch c u8 3:0xC000") == "online\nvalue c 1\n"
    expect changes_in(1, "write 0x8000 03\n") == "value a 0\nvalue b 0\nvalue c 0\n"
  })
}

test "a map that names its bank is sent once, however often the music takes its window" {
  with_server(() => {
    start_game()
    expect changes_in(0, "bank 0 5\nwrite 0x8000 0909\nbank 0 3\nwrite 0x8000 0102\n") is none
    expect ask("watch map u8[2] 3:0x8000") == "value map 1 2\n"
    frames = List.filled_by(600, n => "bank 0 {if n % 4 == 3 { 5 } else { 3 }}\nframe {n}\n")
    expect play(frames.join("")) == ""
    expect changes_in(600, "bank 0 3\nwrite 0x8001 04\nbank 0 5\n") == "value map 1 4\n"
  })
}
