// A game's objects, in an array, a table of pointers or a linked list, read as one row each.
must not panic

import ./memory { Address, Snapshot, Span, address_count }
import ./query { Chain, Query, Walk, null, pointer_size }
import ./reading { Reading, Row }
import ./shape { Shape }

const max_rows = 1024
const max_fields = 16

pub type Distance = Int where 0 <= it < address_count
pub type RowLimit = Int where 1 <= it <= max_rows

pub data Field { shape: Shape, offset: Distance }
pub type Fields = List<Field> where 1 <= it.size <= max_fields

// Where the game keeps the number of its objects.
pub type Count = Query where it.shape.is_one_unsigned_number()

pub type Layout = array(Count?) | table(Count?) | list

pub data Collection {
  layout: Layout,
  chain: Chain,
  step: Distance,
  limit: RowLimit,
  fields: Fields,
}

// Each helper adds the bytes that it reads to `spans`. Those past 0xFFFF are left out, since no
// frame can make them valid.
pub fn Collection.walk(self, memory: Snapshot) -> Walk {
  var spans = List<Span>()
  start = @chain.locate(memory, edit spans) else return Walk { reading: :broken, spans }
  reading = match @layout {
    :array(count) | :table(count) => @read_slots(memory, start, count, edit spans)
    :list => @read_list(memory, start, edit spans)
  }

  Walk { reading, spans }
}

// A slot holds an array's object, or a table's pointer.
fn Collection.read_slots(
  self,
  memory: Snapshot,
  start: Address,
  count: Count?,
  edit spans: List<Span>,
) -> Reading {
  wanted = match count {
    some(query) => query.first_number(memory, edit spans) else return :broken
    none => @limit
  }

  var rows = List<Row>()
  for number in 0..min(wanted, @limit) {
    rows.push(@read_slot(memory, start + number * @step, edit spans))
  }

  :rows(rows, if wanted > @limit { :more } else { :all })
}

fn Collection.read_slot(self, memory: Snapshot, slot: Int, edit spans: List<Span>) -> Row {
  if @layout is :array(_) {
    return @read_object(memory, try Address.of(slot), edit spans)
  }

  object = try read_pointer(memory, slot, edit spans)
  if object == null { none } else { @read_object(memory, object, edit spans) }
}

fn Collection.read_list(self, memory: Snapshot, start: Address, edit spans: List<Span>) -> Reading {
  var rows = List<Row>(), visited = Set<Address>(), link: Int = start
  loop {
    object = read_pointer(memory, link, edit spans) else return :rows(rows, :broken)
    if object == null { return :rows(rows, :all) }
    if not visited.add(object) { return :rows(rows, :loop) }
    if rows.size >= @limit { return :rows(rows, :more) }
    rows.push(@read_object(memory, object, edit spans))
    link = object + @step
  }
}

fn Collection.read_object(self, memory: Snapshot, object: Address, edit spans: List<Span>) -> Row {
  var numbers = List<Int>()
  for field in @fields {
    start = try Address.of(object + field.offset)
    spans.push(Span { start, size: field.shape.byte_count() })
    numbers.append(try field.shape.read(memory, start))
  }

  numbers
}

fn read_pointer(memory: Snapshot, at: Int, edit spans: List<Span>) -> Address? {
  spans.push(Span { start: try Address.of(at), size: pointer_size })
  Address(try memory.word(at, pointer_size))
}
