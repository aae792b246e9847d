import ./helpers { bytes_held, collect, memory_after }
import ./outbox { max_load, most_memory_for }
import ./watchlist { Watchlist }

test places {
  (120 << 20) - 1 => none
  128 << 20       => 1
  256 << 20       => 3
  1 << 30         => 16
  3900 << 20      => 64
  1 << 62         => 64
}

test max_connections {
  120 << 20       => 128
  (258 << 20) - 1 => 128
  258 << 20       => 129
  1 << 30         => 512
}

// Each has the longest name and two of the longest chains, whose pointers lie across two pages.
fn heaviest_watches(row_count: Int, field_count: Size) -> Watchlist {
  var lines = List.filled_by(4, window => "bank {window} {window}")
  for hop in 0..33 {
    lines.push("write {0x20FF + hop * 0x200} ff{(0x22 + hop * 2).hex(2)}")
  }

  lines.push("write 0x40FF {"ff90".repeat(row_count)}")
  lines.push("write 0x62FF {row_count.hex(2)}")
  memory = memory_after(lines.map(line => line[..]))
  (open, close) = ("[".repeat(16), "]".repeat(16))
  fields = List.filled_by(field_count, field => "u8@{field * 256}").join(",")
  count = "u16 {open}0x42FF{close}"
  objects = collect("table {open}0x20FF{close} 2 {row_count} {fields} {count}")
  expect objects.walk(memory).reading is :rows(rows, _)
    and rows.count(row => row is not none) == row_count
  var watchlist = Watchlist()
  for number in 0..1024 {
    _ = watchlist.add(number.zero_pad(64), :collection(objects), memory)
  }

  watchlist
}

test "a tool at its worst takes at most three quarters of its place's memory" {
  (row_count, field_count) = each((21, 1), (16, 2), (9, 5), (3, 16))
  watches = bytes_held(() => heaviest_watches(row_count, field_count))
  frame_text = 4 << 20
  expect watches + 2 * most_memory_for(max_load) + frame_text <= memory_per_place * 3 / 4
}
