// How the bytes at the end of a chain become numbers.
must not panic

import ./memory { Snapshot, Span, Target, View, WordSize, address_count }

pub type ItemCount = Int where 1 <= it <= address_count
type ItemIndex = Int where 0 <= it < address_count
pub type Bit = Int where 0 <= it < 32

// A row of little-endian words, and the bits to take from each. A plain value is a row of one, with
// all of its bits.
pub data Shape {
  word_size: WordSize,
  is_signed: Bool = false,
  low_bit: Bit,
  high_bit: Bit,
  count: ItemCount = 1,
} where low_bit <= high_bit < 8 * word_size, count * word_size <= address_count

pub fn Shape.byte_count(self) -> Int { @count * @word_size }

pub fn Shape.is_one_unsigned_number(self) -> Bool { @count == 1 and not @is_signed }

// Returns none unless every item is in valid memory.
pub fn Shape.read(self, memory: Snapshot, view: View, start: Target) -> List<Int>? {
  claim @describes(memory, view, start, result)

  var items = List<Int>()
  items.reserve(@count)
  if @read_into(edit items, memory, view, start) { items } else { none }
}

// Like `read`, but adds the items to a list, so that a row needn't make one for each of its fields.
pub fn Shape.read_into(
  self,
  edit numbers: List<Int>,
  memory: Snapshot,
  view: View,
  start: Target,
) -> Bool {
  claim numbers.starts_with(old numbers)
  claim @describes(memory, view, start, if result { numbers[old numbers.size..] } else { none })

  // The loop has a copy for the game's own view, so that it doesn't ask about a bank at every byte.
  if view is none {
    @push_items(edit numbers, memory, none, start)
  } else {
    @push_items(edit numbers, memory, view, start)
  }
}

inline fn Shape.push_items(
  self,
  edit numbers: List<Int>,
  memory: Snapshot,
  view: View,
  start: Target,
) -> Bool {
  for index in 0..@count {
    numbers.push(@item(memory, view, start, index) else return false)
  }

  true
}

fn Shape.item(self, memory: Snapshot, view: View, start: Target, index: ItemIndex) -> Int? {
  claim result == @item_at(memory, view, start, index)

  @field(try memory.word(view, start + index * @word_size, @word_size))
}

fn Shape.field(self, word: u32) -> Int {
  claim result == @value_in(word) by bits

  limit = 1 << (@high_bit - @low_bit + 1)
  bits = (Int(word) >> @low_bit) & (limit - 1)
  if @is_signed and bits >= limit / 2 { bits - limit } else { bits }
}

// What follows checks `item`, `field` and `Snapshot.word`, so it mustn't call them.
pub spec fn Shape.describes(self, memory: Snapshot, view: View, start: Int, found: [Int]?) -> Bool {
  items = found else return any index in 0..@count { @item_at(memory, view, start, index) is none }
  items.size == @count
    and every index in 0..@count { @item_at(memory, view, start, index) == items[index] }
}

// The same, as one list.
pub spec fn Shape.items_at(self, memory: Snapshot, view: View, start: Int) -> [Int]? {
  if any index in 0..@count { @item_at(memory, view, start, index) is none } { return none }
  range_list(0, @count).map(index => @item_at(memory, view, start, index) else 0)
}

pub spec fn Shape.item_at(self, memory: Snapshot, view: View, start: Int, index: Int) -> Int? {
  @value_in(try memory.number_at(view, start + index * @word_size, @word_size))
}

// In two's complement, the highest bit takes away what it would otherwise add.
spec fn Shape.value_in(self, word: Int) -> Int {
  lower_bits = word % (1 << @high_bit) / (1 << @low_bit)
  highest_bit = word / (1 << @high_bit) % 2 * (1 << (@high_bit - @low_bit))
  if @is_signed { lower_bits - highest_bit } else { lower_bits + highest_bit }
}

pub proof fn items_still_hold(
  shape: Shape,
  view: View,
  start: Target,
  items: [Int]?,
  before: Snapshot,
  after: Snapshot,
) {
  require shape.describes(before, view, start, items)
  require before.agrees(after, Span { view, start, size: shape.byte_count() })
  claim shape.describes(after, view, start, items)
  claim items == shape.items_at(after, view, start)
}

pub proof fn same_items_in_view(shape: Shape, view: View, a: Snapshot, b: Snapshot) {
  require a.looks_like(b, view)
  claim every start: Int, index: Int {
    shape.item_at(a, view, start, index) == shape.item_at(b, view, start, index)
  }
}
