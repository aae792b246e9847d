// The console's memory as the game sees it at one moment.
must not panic

pub const address_count = 0x10000

pub type Address = Int where 0 <= it < address_count

// The byte that's visible at each address, or none where there's no valid memory. Banks don't
// appear here, so to a watch a bank switch is just many bytes changing at once.
pub type Snapshot { bytes: List<u8?> } where bytes.size == address_count

// A snapshot with no valid memory at all.
pub fn Snapshot.blank() -> Snapshot { Snapshot.of(_ => none) }

pub fn Snapshot.of(byte_at: pure fn(Address) -> u8?) -> Snapshot {
  Snapshot { bytes: List.filled_by(address_count, address => byte_at(address)) }
}

// A pointer and an offset may add up to any number. Addresses don't wrap around.
pub fn Snapshot.get(self, address: Int) -> u8? {
  if 0 <= address < address_count { @bytes[address] } else { none }
}
