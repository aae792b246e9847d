// The invented console's memory, which follows the emulator write by write.
//
//     0x0000 to 0x1FFF   nothing
//     0x2000 to 0x7FFF   work RAM
//     0x8000 to 0xFFFF   four windows, each of which shows any one of 64 banks, or nothing
must not panic

import ./memory { Address, Snapshot, address_count }

const ram_start = 0x2000
const windows_start = 0x8000
const window_count = 4
const bank_count = 64
pub const bank_size = 0x2000

const ram_size = windows_start - ram_start
const cell_count = ram_size + bank_count * bank_size

pub type Window = Int where 0 <= it < window_count
pub type Bank = Int where 0 <= it < bank_count

// Where a byte is stored. Work RAM comes first, and then each bank.
type Cell = Int where 0 <= it < cell_count

pub data Write { start: Address, bytes: List<u8> } where start + bytes.size <= address_count

// Something that the game does to its memory during a frame.
pub type Event = write(Write) | switch_bank(window: Window, bank: Bank?)

pub type Machine { cells: List<u8>, windows: [Bank?; window_count] } where cells.size == cell_count

// The console as it's switched on, with zeros in all of its memory and every window empty.
pub fn Machine.new() -> Machine {
  Machine { cells: List.filled(cell_count, u8(0)), windows: [none; window_count] }
}

fn Machine.cell_at(self, address: Address) -> Cell? {
  if address < ram_start { return none }
  if address < windows_start { return address - ram_start }
  bank = try @windows[(address - windows_start) / bank_size]
  ram_size + bank * bank_size + (address - windows_start) % bank_size
}

pub fn Machine.peek(self, address: Address) -> u8? { @cells[try @cell_at(address)] }

pub fn Machine.apply(edit self, event: Event) {
  match event {
    :write(write) => {
      for offset, byte in write.bytes {
        // As on the hardware, a write to an address with nothing behind it is lost.
        if @cell_at(write.start + offset) is some(cell) { @cells[cell] = byte }
      }
    }
    :switch_bank(window, bank) => @windows[window] = bank
  }
}

pub fn Machine.snapshot(self) -> Snapshot {
  claim every address: Address { result.get(address) == @peek(address) }

  Snapshot.of(address => @peek(address))
}
