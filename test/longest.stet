// The longest names and chains that the hub allows.
import ./rig { u16_hex }

pub const hop_count = 16

pub fn names(count: Size) -> List<Text> { List.filled_by(count, number => number.zero_pad(64)) }

// An address that follows every pointer that it may, beginning with the one at `start`.
pub fn chain(start: Int) -> Text { "{"[".repeat(hop_count)}{start}{"]".repeat(hop_count)}" }

// A place for a pointer, from `area` on. Each lies across two pages of its own, which gives the
// hub's index the most to do.
pub fn node(area: Int, number: Int) -> Int { area + 0xFF + number * 0x200 }

// The emulator's lines that point each of these addresses at the next.
pub fn links(nodes: [Int]) -> Text {
  List.filled_by(nodes.size - 1, at => "write {nodes[at]} {u16_hex(nodes[at + 1])}\n").join("")
}
