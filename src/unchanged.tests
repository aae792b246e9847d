import ./helpers { memory_after }

test "a run stops short of the next change, and always of its page's last byte" {
  changed = each(0x2000, 0x20FE, 0x20FF)
  runs = UnchangedRuns(memory_after([]), memory_after(["write {changed} 01"]), [0x20])
  for (start, size) in [(0x2000, 1), (0x2001, 0xFE), (0x20FE, 1), (0x2100, 0xFF)] {
    expect runs.covers(Span { view: none, start, size }) == not (start <= changed < start + size)
  }

  for start in [0x20FF, 0x21FF] { expect not runs.covers(Span { view: none, start, size: 1 }) }
}
