// The console's memory at one moment, as the game sees it or with any one bank in every window.
must not panic

pub const address_count = 0x10000
pub const windows_start = 0x8000
pub const bank_count = 64
pub const bank_size = 0x2000

pub type Address = Int where 0 <= it < address_count
pub type Bank = Int where 0 <= it < bank_count
pub type WordSize = Int where it == 1 or it == 2 or it == 4

// Where a pointer and an offset lead. Addresses don't wrap around, so this may not be one.
pub type Target = Int where -address_count < it <= max_target
const max_target = 2 * address_count - 1

// The bank that all four windows are taken to show, or none for the windows as the game has them.
pub type View = Bank?

// A run of bytes, which needn't be in valid memory.
pub data Span { view: View, start: Target, size: Int } where 1 <= size <= address_count
pub const max_span_end = max_target + address_count

pub fn Span.end(self) -> Int { @start + @size }

fn Span.is_in_one_window(self) -> Bool {
  windows_start <= @start < address_count and @start % bank_size + @size <= bank_size
}

// Every bank's bytes, one bank after another.
pub type Banks = List<u8> where it.size == bank_count * bank_size

// `bytes` has what the game sees at each address, or none where there's no valid memory. The
// windows don't appear here, so to a watch a bank switch is just many of those bytes changing at
// once.
pub type Snapshot { bytes: List<u8?>, banks: Banks? } where bytes.size == address_count

// A snapshot with no valid memory at all.
pub fn Snapshot.blank() -> Snapshot { Snapshot.of(List.filled(address_count, none), none) }

pub fn Snapshot.of(take bytes: List<u8?>, take banks: Banks?) -> Snapshot {
  proved require bytes.size == address_count

  Snapshot { bytes, banks }
}

pub fn Snapshot.get(self, view: View, address: Int) -> u8? {
  if not (0 <= address < address_count) { return none }
  if view is some(bank) and address >= windows_start {
    return (try @banks)[position_in_banks(bank, address)]
  }

  @bytes[address]
}

// Where `Banks` has the byte that a window would show at this address.
fn position_in_banks(bank: Bank, address: Address) -> Size {
  bank * bank_size + address % bank_size
}

// Reads a little-endian number, unless any of its bytes is outside valid memory.
pub fn Snapshot.word(self, view: View, address: Int, size: WordSize) -> u32? {
  claim result == @number_at(view, address, size)

  first = u32(try @get(view, address))
  if size == 1 { return first }
  low_half = first + 0x100 * u32(try @get(view, address + 1))
  if size == 2 { return low_half }
  low_half
    + 0x1_0000 * u32(try @get(view, address + 2))
    + 0x100_0000 * u32(try @get(view, address + 3))
}

pub fn Snapshot.differs(self, other: Snapshot, span: Span) -> Bool {
  claim result == not @agrees(other, span)

  // Each frame compares all of the banks, which would be slow a byte at a time.
  if span.view is some(bank) and span.is_in_one_window() {
    ours = @banks else return other.banks is not none
    theirs = other.banks else return true
    first = position_in_banks(bank, span.start)
    prove every at in 0..span.size {
      @get(bank, span.start + at) == ours[first + at]
        and other.get(bank, span.start + at) == theirs[first + at]
    }

    return ours[first..first + span.size] != theirs[first..first + span.size]
  }

  for address in span.start..span.end() {
    if @get(span.view, address) != other.get(span.view, address) { return true }
  }

  false
}

pub spec fn Snapshot.agrees(self, other: Snapshot, span: Span) -> Bool {
  every address in span.start..span.end() {
    @get(span.view, address) == other.get(span.view, address)
  }
}

pub spec fn Snapshot.agrees_on(self, other: Snapshot, spans: [Span]) -> Bool {
  every span in spans { @agrees(other, span) }
}

// The little-endian number in `size` bytes. It checks `word`, so it mustn't call that.
pub spec fn Snapshot.number_at(self, view: View, address: Int, size: Int) -> Int? {
  if size <= 0 { return 0 }
  if not (0 <= address <= 0xFFFF) { return none }
  Int(try @get(view, address)) + 256 * (try @number_at(view, address + 1, size - 1))
}

pub spec fn Snapshot.looks_like(self, other: Snapshot, view: View) -> Bool {
  every address: Int { @get(view, address) == other.get(view, address) }
}
