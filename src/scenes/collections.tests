// Arrays, tables and lists, as a tool is told of them.
import server/scenarios
import ../main { with_server }
import ./clients { ask, changes_in, play, send_last, start_game }

with scenarios

fn u16_hex(number: Int) -> Text { "{(number % 256).hex(2)}{(number / 256).hex(2)}" }

test "a tool collects an array of records" {
  with_server(() => {
    start_game()
    expect changes_in(1, "write 0x3000 0aff800014020000\n") is none
    expect ask("collect e array 0x3000 4 3 u8@0,i8@1,u8:7@2")
      == "rows e 3 all\nrow e 0 10 -1 1\nrow e 1 20 2 0\nrow e 2 0 0 0\n"
    expect changes_in(2, "write 0x3004 15\n") == "row e 1 21 2 0\n"
    expect changes_in(3, "write 0x3002 8177\n") is none
    expect ask("unwatch e") == "removed e\n"
    expect changes_in(4, "write 0x3004 16\n") is none
  })
}

test "a table's rows follow their objects through a move and a bank switch" {
  with_server(() => {
    start_game()
    expect changes_in(
      1,
      "bank 0 9\nwrite 0x2000 003000000080\nwrite 0x3004 6400\nwrite 0x8004 2c01\n",
    ) is none
    expect ask("collect e table 0x2000 2 3 u16@4")
      == "rows e 3 all\nrow e 0 100\nrow e 1 broken\nrow e 2 300\n"
    expect changes_in(2, "write 0x4004 6400\nwrite 0x2000 0040\n") is none
    expect changes_in(3, "write 0x3004 01\nwrite 0x4004 63\nbank 0 none\n")
      == "row e 0 99\nrow e 2 broken\n"
    expect changes_in(4, "") is none
    expect changes_in(5, "bank 0 9\n") == "row e 2 300\n"
  })
}

test "a collection shrinks and grows with its count, and is sent whole when it recovers" {
  with_server(() => {
    start_game()
    expect changes_in(1, "write 0x2000 003002\nwrite 0x3000 05060708\n") is none
    expect ask("collect bag array [0x2000] 1 3 u8@0 u8 0x2002")
      == "rows bag 2 all\nrow bag 0 5\nrow bag 1 6\n"
    expect changes_in(2, "write 0x2002 01\n") == "rows bag 1 all\n"
    expect changes_in(3, "write 0x2002 c8\n") == "rows bag 3 more\nrow bag 1 6\nrow bag 2 7\n"
    expect changes_in(4, "write 0x2002 c9\n") is none
    expect changes_in(5, "write 0x2000 0000\n") == "broken bag\n"
    expect changes_in(6, "write 0x2002 02\n") is none
    expect changes_in(7, "write 0x2000 0030\n") == "rows bag 2 all\nrow bag 0 5\nrow bag 1 6\n"
  })
}

test "a list grows, loses its head, and runs into an empty window" {
  with_server(() => {
    start_game()
    expect ask("collect b list 0x2000 2 8 u8[2]@0") == "broken b\n"
    expect changes_in(1, "") == "rows b 0 all\n"
    expect changes_in(2, "write 0x3000 01021030\nwrite 0x3010 0304\nwrite 0x2000 0030\n")
      == "rows b 2 all\nrow b 0 1 2\nrow b 1 3 4\n"
    expect changes_in(3, "write 0x2000 1030\n") == "rows b 1 all\nrow b 0 3 4\n"
    expect changes_in(4, "write 0x3012 0080\n") == "rows b 2 broken\nrow b 1 broken\n"
    expect changes_in(5, "") is none
    expect changes_in(6, "bank 0 1\n") == "rows b 2 all\nrow b 1 0 0\n"
  })
}

test "a full list has each of its endings, and a new collection sees no unfinished frame" {
  with_server(() => {
    start_game()
    expect changes_in(1, "write 0x2000 0030\nwrite 0x3000 103007\nwrite 0x3010 000008\n") is none
    expect ask("collect b list 0x2000 0 2 u8@2") == "rows b 2 all\nrow b 0 7\nrow b 1 8\n"
    expect changes_in(2, "write 0x3010 0030\n") == "rows b 2 loop\n"
    expect changes_in(3, "write 0x3010 2030\n") == "rows b 2 more\n"
    expect play("write 0x2000 0000\n") == ""
    expect ask("collect c list 0x2000 0 1 u8@2") == "rows c 1 more\nrow c 0 7\n"
    expect changes_in(4, "write 0x2000 0030\n") is none
  })
}

test "a list may have 1,024 rows" {
  nodes =
    List.filled_by(1024, n => u16_hex(if n == 1023 { 0 } else { 0x3004 + 4 * n }) + u16_hex(n))
  with_server(() => {
    start_game()
    expect changes_in(1, "write 0x2000 0030\nwrite 0x3000 {nodes.join("")}\n") is none
    expect ask("collect b list 0x2000 0 1024 u16@2")
      == "rows b 1024 all\n" + List.filled_by(1024, n => "row b {n} {n}\n").join("")
    expect changes_in(2, "write 0x3FA2 0000\n") == "row b 1000 0\n"
    expect changes_in(3, "write 0x3FFC 0030\n") == "rows b 1024 loop\n"
  })
}

test "a collection's rows are in numerical order, at its name's place among the other changes" {
  with_server(() => {
    start_game()
    expect changes_in(1, "") is none
    expect ask("watch z u8 0x7FFF") == "value z 0\n"
    zeros = List.filled_by(11, number => "row m {number} 0\n").join("")
    expect ask("collect m array 0x7FF5 1 12 u8@0") == "rows m 12 all\n{zeros}row m 11 broken\n"
    expect ask("watch m.1 u8 0x7FF7") == "value m.1 0\n"
    expect changes_in(2, "write 0x7FFF 09\nwrite 0x7FF7 04\n")
      == "row m 2 4\nrow m 10 9\nvalue m.1 4\nvalue z 9\n"
  })
}

test "a collection shares the limits and the errors of watches" {
  with_server(() => {
    start_game()
    expect ask("collect a array 0x2000 62 1024 u8[62]@0") == "broken a\n"
    expect ask("watch x u8 0x2000") == "error too_many_bytes x\n"
    expect ask("watch a u8 0x2000") == "error name_taken a\n"
    expect ask("unwatch a") == "removed a\n"
    expect ask("collect a array 0x2000 62 1024 u8[62]@0,u8:0@0") == "error too_many_bytes a\n"
    expect ask("collect a list 0x2000 0 1025 u8@2") == "error bad_shape\n"
    expect ask("collect a list 0x2000 0 4 u8@2 u8 0x2002") == "error bad_shape\n"
    expect ask("collect a table [0x2000 2 4 u8@0 i8 0x2002") == "error bad_shape\n"
    expect ask("collect a table 0x2000 2 4 u8@0 u8 0x10000") == "error bad_address\n"
    expect send_last("tool", "collect a table 0x2000 2 4 u8@0 u8\n") == "error bad_command\n"
  })
}
