fn Machine.write(edit self, start: Address, bytes: [u8]) { @apply(:write(Write { start, bytes })) }

fn Machine.peek(self, address: Address) -> u8? { @snapshot().get(none, address) }

test "at power-on only work RAM is valid, and it holds zeros" {
  snapshot = Machine().snapshot()
  for address in [0x2000, 0x7FFF] { expect snapshot.get(none, address) == 0 }
  for address in [-1, 0, 0x1FFF, 0x8000, 0xFFFF, 0x12000] {
    expect snapshot.get(none, address) is none
  }
}

test "a bank keeps its bytes while it's switched out" {
  var machine = Machine()
  machine.apply(:switch_bank(0, 63))
  machine.write(0x9FFF, [7])
  machine.apply(:switch_bank(0, 0))
  expect machine.peek(0x9FFF) == 0
  machine.apply(:switch_bank(0, none))
  expect machine.peek(0x9FFF) is none
  machine.apply(:switch_bank(3, 63))
  expect machine.peek(0xFFFF) == 7
}

test "a write shows in every window that has its bank" {
  var machine = Machine()
  machine.apply(:switch_bank(0, 5))
  machine.apply(:switch_bank(2, 5))
  machine.write(0x8010, [9])
  expect machine.peek(0xC010) == 9
}

test "a write keeps the bytes that land in valid memory, and loses the rest" {
  var machine = Machine()
  machine.write(0x1FFF, [1, 2])
  machine.write(0x7FFF, [3, 4])
  machine.apply(:switch_bank(0, 0))
  expect [0x1FFF, 0x2000, 0x7FFF, 0x8000].map(at => machine.peek(at)) == [none, 2, 3, 0]
}

test "of two bytes of a write that reach one place through two windows, the later one stays" {
  var machine = Machine()
  machine.apply(:switch_bank(0, 5))
  machine.apply(:switch_bank(1, 5))
  machine.write(0x8000, List.filled(0x2000, u8(1)) + [2])
  expect [0x8000, 0x8001, 0xA000, 0xA001].map(at => machine.peek(at)) == [2, 1, 2, 1]
}

test "a snapshot shows a named bank in all four windows, and the rest of memory as usual" {
  var machine = Machine()
  machine.apply(:switch_bank(0, 63))
  machine.write(0x7FFF, [1, 2])
  machine.write(0x9FFF, [3])
  machine.apply(:switch_bank(0, each(none, 62, 63)))
  snapshot = machine.snapshot()
  for start in [0x8000, 0xA000, 0xC000, 0xE000] {
    expect snapshot.get(63, start) == 2 and snapshot.get(63, start + 0x1FFF) == 3
    expect snapshot.get(62, start) == 0 and snapshot.get(62, start + 0x1FFF) == 0
  }

  expect snapshot.get(63, 0x7FFF) == 1
  for address in [-1, 0x1FFF, 0x10000] { expect snapshot.get(63, address) is none }
}
