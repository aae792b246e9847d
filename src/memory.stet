// The console's memory as the game sees it at one moment.
must not panic

pub const address_count = 0x10000

pub type Address = Int where 0 <= it < address_count
pub type WordSize = Int where it == 1 or it == 2 or it == 4

// Where a pointer and an offset lead. Addresses don't wrap around, so this may not be one.
pub type Target = Int where -address_count < it < 2 * address_count

// A run of bytes, which needn't be in valid memory.
pub data Span { start: Target, size: Int } where 1 <= size <= address_count

pub fn Span.end(self) -> Int { @start + @size }

// The byte that's visible at each address, or none where there's no valid memory. Banks don't
// appear here, so to a watch a bank switch is just many bytes changing at once.
pub type Snapshot { bytes: List<u8?> } where bytes.size == address_count

// A snapshot with no valid memory at all.
pub fn Snapshot.blank() -> Snapshot { Snapshot.of(_ => none) }

pub fn Snapshot.of(byte_at: pure fn(Address) -> u8?) -> Snapshot {
  Snapshot { bytes: List.filled_by(address_count, address => byte_at(address)) }
}

pub fn Snapshot.get(self, address: Int) -> u8? {
  if 0 <= address < address_count { @bytes[address] } else { none }
}

// Reads a little-endian number, unless any of its bytes is outside valid memory.
pub fn Snapshot.word(self, address: Int, size: WordSize) -> u32? {
  claim result == @number_at(address, size)

  first = u32(try @get(address))
  if size == 1 { return first }
  low_half = first + 0x100 * u32(try @get(address + 1))
  if size == 2 { return low_half }
  low_half + 0x1_0000 * u32(try @get(address + 2)) + 0x100_0000 * u32(try @get(address + 3))
}

pub fn Snapshot.differs(self, other: Snapshot, span: Span) -> Bool {
  claim result == not @agrees(other, span)

  for address in span.start..span.end() {
    if @get(address) != other.get(address) { return true }
  }

  false
}

pub spec fn Snapshot.agrees(self, other: Snapshot, span: Span) -> Bool {
  every address in span.start..span.end() { @get(address) == other.get(address) }
}

pub spec fn Snapshot.agrees_on(self, other: Snapshot, spans: [Span]) -> Bool {
  every span in spans { @agrees(other, span) }
}

// The little-endian number in `size` bytes. It checks `word`, so it mustn't call that.
pub spec fn Snapshot.number_at(self, address: Int, size: Int) -> Int? {
  if size <= 0 { return 0 }
  if not (0 <= address <= 0xFFFF) { return none }
  Int(try @get(address)) + 256 * (try @number_at(address + 1, size - 1))
}
