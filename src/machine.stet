// The invented console's memory, which follows the emulator write by write.
//
//     0x0000 to 0x1FFF   nothing
//     0x2000 to 0x7FFF   work RAM
//     0x8000 to 0xFFFF   four windows, each of which shows any one of 64 banks, or nothing
must not panic

import ./memory {
  Address, Bank, Snapshot, View, address_count, bank_count, bank_size, windows_start,
}

const ram_start = 0x2000
const window_count = 4

const ram_size = windows_start - ram_start
const cell_count = ram_size + bank_count * bank_size

pub type Window = Int where 0 <= it < window_count

// Where a byte is stored. Work RAM comes first, and then each bank.
type Cell = Int where 0 <= it < cell_count

pub data Write { start: Address, bytes: List<u8> } where start + bytes.size <= address_count

// Something that the game does to its memory during a frame.
pub type Event = write(Write) | switch_bank(window: Window, bank: Bank?)

pub type Machine { cells: List<u8>, windows: [Bank?; window_count] } where cells.size == cell_count

// The console as it's switched on, with zeros in all of its memory and every window empty.
pub fn Machine.new() -> Machine {
  claim result.is_at_power_on()

  Machine { cells: List.filled(cell_count, u8(0)), windows: [none; window_count] }
}

fn Machine.cell_at(self, address: Address) -> Cell? {
  if address < ram_start { return none }
  if address < windows_start { return address - ram_start }
  bank = try @windows[(address - windows_start) / bank_size]
  ram_size + bank * bank_size + (address - windows_start) % bank_size
}

pub fn Machine.apply(edit self, event: Event) {
  claim @follows(old self, event)

  match event {
    :write(write) => {
      for offset, byte in write.bytes {
        invariant @took_write(old self, write.start, write.bytes[..offset])

        // As on the hardware, a write to an address with nothing behind it is lost.
        if @cell_at(write.start + offset) is some(cell) { @cells[cell] = byte }
      }
    }
    :switch_bank(window, bank) => @windows[window] = bank
  }
}

pub fn Machine.snapshot(self) -> Snapshot {
  claim every view: View, address: Int { result.get(view, address) == @visible_at(view, address) }

  // The memory map only changes at multiples of a bank's size, so each such block is copied whole.
  var bytes = List<u8?>.filled(address_count, none)
  for block in 0..address_count / bank_size {
    start = block * bank_size
    first = @cell_at(start) else continue
    for offset in 0..bank_size { bytes[start + offset] = @cells[first + offset] }
  }

  Snapshot.of(bytes, copy @cells[ram_size..])
}

// The claims name each stored byte by its place, so they'd be false if two places shared a cell.
type Place = in_ram(RamAddress) | in_bank(Bank, BankOffset)
type RamAddress = Int where 0x2000 <= it <= 0x7FFF
type BankOffset = Int where 0 <= it < 0x2000

spec fn Machine.stored_at(self, place: Place) -> u8 {
  match place {
    :in_ram(address) => @cells[address - ram_start]
    :in_bank(bank, offset) => @cells[ram_size + bank * bank_size + offset]
  }
}

// README.md's memory map. It checks `cell_at` and `Snapshot.get`, so it mustn't call those or share
// their constants.
spec fn Machine.place_of(self, view: View, address: Int) -> Place? {
  match address {
    0x2000..=0x7FFF => :in_ram(address)
    0x8000..=0x9FFF => :in_bank(try (view else @windows[0]), address - 0x8000)
    0xA000..=0xBFFF => :in_bank(try (view else @windows[1]), address - 0xA000)
    0xC000..=0xDFFF => :in_bank(try (view else @windows[2]), address - 0xC000)
    0xE000..=0xFFFF => :in_bank(try (view else @windows[3]), address - 0xE000)
    else => none
  }
}

pub spec fn Machine.visible_at(self, view: View, address: Int) -> u8? {
  @stored_at(try @place_of(view, address))
}

pub spec fn Machine.is_at_power_on(self) -> Bool {
  every bank in @windows { bank is none } and every place: Place { @stored_at(place) == 0 }
}

// This is `before` after the event. A bank switch changes one window, and no stored byte.
pub spec fn Machine.follows(self, before: Machine, event: Event) -> Bool {
  match event {
    :write(write) => @took_write(before, write.start, write.bytes)
    :switch_bank(window, bank) => {
      @windows[window] == bank
        and every other: Window { other == window or @windows[other] == before.windows[other] }
        and every place: Place { @stored_at(place) == before.stored_at(place) }
    }
  }
}

// A write changes no window, and only the places that it lands on. Each of those holds the last
// byte that landed there, since a long write can reach a place through two windows.
spec fn Machine.took_write(self, before: Machine, start: Int, bytes: [u8]) -> Bool {
  end = start + bytes.size
  @windows == before.windows
    and every place: Place {
      before.shows(place, start, end) or @stored_at(place) == before.stored_at(place)
    }
    and every address in start..end {
      if before.place_of(none, address) is some(place)
          and not before.shows(place, address + 1, end) {
        @stored_at(place) == bytes[address - start]
      }
    }
}

spec fn Machine.shows(self, place: Place, start: Int, end: Int) -> Bool {
  any address in start..end { @place_of(none, address) == place }
}

pub spec fn Machine.has_same_ram(self, other: Machine) -> Bool {
  every address: RamAddress {
    @stored_at(:in_ram(address)) == other.stored_at(:in_ram(address))
  }
}

pub spec fn Machine.has_same_bank(self, other: Machine, bank: Bank) -> Bool {
  every offset: BankOffset {
    @stored_at(:in_bank(bank, offset)) == other.stored_at(:in_bank(bank, offset))
  }
}
