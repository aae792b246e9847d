// A game's objects, in an array, a table of pointers or a linked list, read as one row each.
must not panic

import ./chain { Chain, null, pointer_size, same_target_in_view }
import ./memory { Address, Snapshot, Span, View, address_count }
import ./query { Query }
import ./reading { Ending, Reading, Row }
import ./shape { Shape, items_still_hold, same_items_in_view }
import ./walk { Walk }

const max_rows = 1024
const max_fields = 16

pub type Distance = Int where 0 <= it < address_count
pub type RowLimit = Int where 1 <= it <= max_rows

pub data Field { shape: Shape, offset: Distance }
pub type Fields = List<Field> where 1 <= it.size <= max_fields

// Where the game keeps the number of its objects.
pub type Count = Query where it.shape.is_one_unsigned_number()

pub type Layout = array(Count?) | table(Count?) | list

// Its pointers and objects are read in its chain's view, and its count in the count's own.
pub data Collection {
  layout: Layout,
  chain: Chain,
  step: Distance,
  limit: RowLimit,
  fields: Fields,
}

// Counts a pointer and the fields of every row that there may be, whatever the layout.
pub fn Collection.byte_count(self) -> Int {
  @limit * (pointer_size + @fields.sum(field => field.shape.byte_count()))
}

// The spans leave out the objects and pointers that lie past 0xFFFF, since no frame can make those
// valid.
pub fn Collection.walk(self, memory: Snapshot) -> Walk {
  claim every other: Snapshot {
    if memory.agrees_on(other, result.spans) { @is_fresh(other, result.reading) }
  }

  // No pointer or count, however corrupt, gives more rows than the limit or makes a walk endless.
  claim if result.reading is :rows(rows, _) { rows.size <= @limit }
  claim terminates

  var spans = List<Span>()
  start = @chain.locate(memory, edit spans) else return Walk { reading: :broken, spans }
  reading = match @layout {
    :array(count) | :table(count) => @read_slots(memory, start, count, edit spans)
    :list => @read_list(memory, start, edit spans)
  }

  Walk { reading, spans }
}

// A slot holds an array's object, or a table's pointer.
fn Collection.read_slots(
  self,
  memory: Snapshot,
  start: Address,
  count: Count?,
  edit spans: List<Span>,
) -> Reading {
  claim every other: Snapshot {
    if memory.agrees_on(other, spans) {
      memory.agrees_on(other, old spans) and @describes_slots(other, start, count, result)
    }
  }

  wanted = match count {
    some(query) => query.only_number(memory, edit spans) else return :broken
    none => @limit
  }

  var rows = List<Row>()
  for number in 0..min(wanted, @limit) {
    invariant rows.size == number
    invariant every other: Snapshot {
      if memory.agrees_on(other, spans) {
        memory.agrees_on(other, old spans)
          and @slots_wanted(other, count) == wanted
          and every done, row in rows { row == @slot_row(other, start + done * @step) }
      }
    }

    rows.push(@read_slot(memory, start + number * @step, edit spans))
  }

  :rows(rows, if wanted > @limit { :more } else { :all })
}

fn Collection.read_slot(self, memory: Snapshot, slot: Size, edit spans: List<Span>) -> Row {
  claim every other: Snapshot {
    if memory.agrees_on(other, spans) {
      memory.agrees_on(other, old spans) and result == @slot_row(other, slot)
    }
  }

  if @layout is :array(_) {
    return @read_object(memory, try Address.of(slot), edit spans)
  }

  object = try @read_pointer(memory, slot, edit spans)
  if object == null { none } else { @read_object(memory, object, edit spans) }
}

fn Collection.read_list(self, memory: Snapshot, start: Address, edit spans: List<Span>) -> Reading {
  claim every other: Snapshot {
    if memory.agrees_on(other, spans) {
      memory.agrees_on(other, old spans) and @describes_list(other, start, result)
    }
  }

  var rows = List<Row>(), visited = Set<Address>(), link: Int = start
  loop {
    decreases @limit - rows.size
    invariant every other: Snapshot {
      if memory.agrees_on(other, spans) {
        memory.agrees_on(other, old spans)
          and @list_begins_with(other, start, rows)
          and @list_pointer(other, start, rows.size) == @pointer_at(other, link)
          and every address: Address {
            visited.has(address) == @is_among_first(other, start, rows.size, address)
          }
      }
    }

    object = @read_pointer(memory, link, edit spans) else return :rows(rows, :broken)
    if object == null { return :rows(rows, :all) }
    if not visited.add(object) { return :rows(rows, :loop) }
    if rows.size >= @limit { return :rows(rows, :more) }
    rows.push(@read_object(memory, object, edit spans))
    link = object + @step
  }
}

fn Collection.read_object(self, memory: Snapshot, object: Address, edit spans: List<Span>) -> Row {
  claim every other: Snapshot {
    if memory.agrees_on(other, spans) {
      memory.agrees_on(other, old spans) and result == @object_row(other, object)
    }
  }

  var numbers = List<Int>()
  for at, field in @fields {
    invariant every other: Snapshot {
      if memory.agrees_on(other, spans) {
        memory.agrees_on(other, old spans) and numbers == @first_fields(other, object, at)
      }
    }

    start = try Address.of(object + field.offset)
    spans.push(Span { view: @chain.view, start, size: field.shape.byte_count() })
    spec known = numbers.size
    is_valid = field.shape.read_into(edit numbers, memory, @chain.view, start)
    spec items: [Int]? = if is_valid { numbers[known..] } else { none }
    prove every other: Snapshot {
      if memory.agrees_on(other, spans) { items == field.shape.items_at(other, @chain.view, start) }
    } by {
      items_still_hold(field.shape, @chain.view, start, items, memory, other)
    }

    if not is_valid { return none }
  }

  numbers
}

fn Collection.read_pointer(self, memory: Snapshot, at: Int, edit spans: List<Span>) -> Address? {
  claim every other: Snapshot {
    if memory.agrees_on(other, spans) {
      memory.agrees_on(other, old spans) and result == @pointer_at(other, at)
    }
  }

  spans.push(Span { view: @chain.view, start: try Address.of(at), size: pointer_size })
  Address(try memory.word(@chain.view, at, pointer_size))
}

// Says what a fresh walk finds. From here on is README.md's account of a collection, which checks
// the code above, so it mustn't call that or share its constants.
pub spec fn Collection.is_fresh(self, memory: Snapshot, reading: Reading) -> Bool {
  start = @chain.address_in(memory) else return reading is :broken
  match @layout {
    :array(count) | :table(count) => @describes_slots(memory, start, count, reading)
    :list => @describes_list(memory, start, reading)
  }
}

pub spec fn Collection.reads_in(self, view: View) -> Bool {
  view == @chain.view
    or (@layout is :array(some(count)) | :table(some(count)) and view == count.chain.view)
}

spec fn Collection.describes_slots(
  self,
  memory: Snapshot,
  start: Int,
  count: Count?,
  reading: Reading,
) -> Bool {
  wanted = @slots_wanted(memory, count) else return reading is :broken
  :rows(rows, ending) = reading else return false
  rows.size == min(wanted, @limit)
    and ending == (if wanted > @limit { Ending.more } else { Ending.all })
    and every number, row in rows { row == @slot_row(memory, start + number * @step) }
}

spec fn Collection.slots_wanted(self, memory: Snapshot, count: Count?) -> Int? {
  if count is some(query) { query.only_number_in(memory) } else { @limit }
}

spec fn Collection.slot_row(self, memory: Snapshot, slot: Int) -> [Int]? {
  if @layout is :array(_) { return @object_row(memory, slot) }
  pointer = try @pointer_at(memory, slot)
  if pointer == 0 { none } else { @object_row(memory, pointer) }
}

// A list has a row for each pointer before the first that gives it an ending.
spec fn Collection.describes_list(self, memory: Snapshot, start: Int, reading: Reading) -> Bool {
  :rows(rows, ending) = reading else return false
  @ending_at(memory, start, rows.size) == ending and @list_begins_with(memory, start, rows)
}

spec fn Collection.list_begins_with(self, memory: Snapshot, start: Int, rows: [Row]) -> Bool {
  every number, row in rows {
    @ending_at(memory, start, number) is none
      and @list_pointer(memory, start, number) is some(object)
      and row == @object_row(memory, object)
  }
}

spec fn Collection.ending_at(self, memory: Snapshot, start: Int, number: Int) -> Ending? {
  pointer = @list_pointer(memory, start, number) else return :broken
  if pointer == 0 { return :all }
  if @is_among_first(memory, start, number, pointer) { return :loop }
  if number >= @limit { :more } else { none }
}

spec fn Collection.is_among_first(
  self,
  memory: Snapshot,
  start: Int,
  count: Int,
  object: Int,
) -> Bool {
  any number in 0..count { @list_pointer(memory, start, number) == object }
}

// The pointer that leads to this row of a list.
spec fn Collection.list_pointer(self, memory: Snapshot, start: Int, number: Int) -> Int? {
  if number <= 0 { return @pointer_at(memory, start) }
  @pointer_at(memory, (try @list_pointer(memory, start, number - 1)) + @step)
}

spec fn Collection.pointer_at(self, memory: Snapshot, at: Int) -> Int? {
  if not (0 <= at < 0xFFFF) { return none }
  Int(try memory.get(@chain.view, at)) + 256 * Int(try memory.get(@chain.view, at + 1))
}

spec fn Collection.object_row(self, memory: Snapshot, object: Int) -> [Int]? {
  @first_fields(memory, object, @fields.size)
}

spec fn Collection.first_fields(self, memory: Snapshot, object: Int, count: Int) -> [Int]? {
  claim if result is not none {
    every at, field in @fields {
      at >= count or field.shape.items_at(memory, @chain.view, object + field.offset) is not none
    }
  }

  if count <= 0 { return [] }
  field = try @fields.get(count - 1)
  earlier = try @first_fields(memory, object, count - 1)
  earlier + (try field.shape.items_at(memory, @chain.view, object + field.offset))
}

// `is_fresh` leaves no choice of size, ending or rows.
pub proof fn only_one_reading_is_fresh(
  objects: Collection,
  memory: Snapshot,
  a: Reading,
  b: Reading,
) {
  claim if objects.is_fresh(memory, a) and objects.is_fresh(memory, b) { a == b }
}

pub proof fn no_object_is_listed_twice(
  list: Collection,
  memory: Snapshot,
  rows: List<Row>,
  ending: Ending,
) {
  require list.layout is :list, list.is_fresh(memory, :rows(rows, ending))
  claim list.chain.address_in(memory) is some(start) and every number, row in rows {
    list.list_pointer(memory, start, number) is some(object)
      and row == list.object_row(memory, object)
      and every earlier in 0..number { list.list_pointer(memory, start, earlier) != object }
  }
}

pub proof fn other_views_make_no_difference(
  objects: Collection,
  a: Snapshot,
  b: Snapshot,
  reading: Reading,
) {
  require objects.is_fresh(a, reading)
  require every view: View {
    if objects.reads_in(view) { a.looks_like(b, view) }
  }

  claim objects.is_fresh(b, reading)

  same_target_in_view(objects.chain, a, b, objects.chain.offsets.size)
  if objects.layout is :array(some(count)) | :table(some(count)) {
    same_target_in_view(count.chain, a, b, count.chain.offsets.size)
    same_items_in_view(count.shape, count.chain.view, a, b)
  }

  prove every object: Int {
    objects.object_row(a, object) == objects.object_row(b, object)
  } by {
    same_fields_in_view(objects, a, b, object, objects.fields.size)
  }

  prove every start: Int, number: Int {
    objects.list_pointer(a, start, number) == objects.list_pointer(b, start, number)
  } by {
    // Each pointer is found from the one before it, so this goes along the list.
    same_link_in_view(objects, a, b, start, number)
  }
}

proof fn same_fields_in_view(
  objects: Collection,
  a: Snapshot,
  b: Snapshot,
  object: Int,
  count: Int,
) {
  require a.looks_like(b, objects.chain.view)
  claim objects.first_fields(a, object, count) == objects.first_fields(b, object, count)

  if objects.fields.get(count - 1) is some(field) {
    same_fields_in_view(objects, a, b, object, count - 1)
    same_items_in_view(field.shape, objects.chain.view, a, b)
  }
}

proof fn same_link_in_view(list: Collection, a: Snapshot, b: Snapshot, start: Int, number: Int) {
  require a.looks_like(b, list.chain.view)
  claim list.list_pointer(a, start, number) == list.list_pointer(b, start, number)

  if number > 0 { same_link_in_view(list, a, b, start, number - 1) }
}
