// Reads the lines that clients send.
must not panic

import codec
import ./chain { Chain, Offset, max_hops }
import ./collection { Collection, Count, Distance, Field, Fields, Layout, RowLimit }
import ./machine { Event, Window, Write }
import ./memory { Address, Bank, View, WordSize, address_count }
import ./query { Query }
import ./shape { Bit, ItemCount, Shape }
import ./tool { Request }

const max_name_size = 64

pub type EmulatorLine = event(Event) | end_frame(number: Int)
pub type BadRequest = bad_command | bad_name | bad_shape | bad_address

pub fn emulator_line(line: Str) -> EmulatorLine? {
  match line.words().list() {
    ["write", address, hex] => :event(:write(try write(address, hex)))
    ["bank", window, bank] => :event(try bank_switch(window, bank))
    ["frame", frame] => :end_frame(try number(frame))
    else => none
  }
}

fn write(address: Str, hex: Str) -> Write? {
  start = try Address.of(try number(address))
  bytes = try codec.from_hex(hex)
  if start + bytes.size > address_count { return none }
  Write { start, bytes }
}

fn bank_switch(window_text: Str, bank_text: Str) -> Event? {
  window = try Window.of(try number(window_text))
  if bank_text == "none" { return :switch_bank(window, none) }
  :switch_bank(window, try Bank.of(try number(bank_text)))
}

pub fn request(line: Str) -> Request fails BadRequest {
  words = line.words().list()
  match words {
    ["watch", name_text, shape_text, address] => {
      name = watch_name(name_text)
      query = Query {
        shape: shape(shape_text) else fail BadRequest.bad_shape,
        chain: chain(address) else fail BadRequest.bad_address,
      }

      :watch(name, :plain(query))
    }
    ["collect", name_text, ..] if words.size is 7 | 9 => {
      name = watch_name(name_text)
      :watch(name, :collection(collection_of(words[2..])))
    }
    ["unwatch", name_text] => :unwatch(watch_name(name_text))
    else => fail BadRequest.bad_command
  }
}

fn watch_name(text: Str) -> Text fails BadRequest {
  is_plain = text.bytes.all(byte => byte is 'a'..='z' | 'A'..='Z' | '0'..='9' | '_' | '.' | '-')
  if not is_plain or text.size > max_name_size { fail BadRequest.bad_name }
  text
}

// The words of a `collect` after its name. Every bad shape outranks a bad address, so both
// addresses are read last.
pub fn collection_of(words: [Str]) -> Collection fails BadRequest {
  [kind, address, step_text, limit_text, fields_text, ..] = words else fail BadRequest.bad_command
  step = distance(step_text) else fail BadRequest.bad_shape
  limit = row_limit(limit_text) else fail BadRequest.bad_shape
  fields = field_list(fields_text) else fail BadRequest.bad_shape
  layout: Layout = match kind {
    "array" => :array(optional_count(words[5..]))
    "table" => :table(optional_count(words[5..]))
    "list" if words.size == 5 => :list
    else => fail BadRequest.bad_shape
  }

  Collection { layout, chain: chain(address) else fail BadRequest.bad_address, step, limit, fields }
}

fn optional_count(words: [Str]) -> Count? fails BadRequest {
  [shape_text, address] = words else return none
  count_shape = shape(shape_text) else fail BadRequest.bad_shape
  if not count_shape.is_one_unsigned_number() { fail BadRequest.bad_shape }
  Query { shape: count_shape, chain: chain(address) else fail BadRequest.bad_address }
}

// Fields such as `u16@0,u8:7@2`.
fn field_list(text: Str) -> Fields? {
  var fields = List<Field>()
  for field in text.split(',') {
    (shape_text, offset_text) = field.cut('@')
    fields.push(Field { shape: try shape(shape_text), offset: try distance(try offset_text) })
  }

  Fields.of(fields)
}

fn distance(text: Str) -> Distance? { Distance.of(try number(text)) }

fn row_limit(text: Str) -> RowLimit? { RowLimit.of(try number(text)) }

// An address such as `0x2000` or `[[0x2000]+8]-2`, where brackets read a pointer. It may begin with
// a bank, as in `3:0x8000`.
pub fn chain(text: Str) -> Chain? {
  (bank_text, rest) = text.cut(':')
  address = rest else return chain_in(none, text)
  chain_in(try Bank.of(try number(bank_text)), address)
}

fn chain_in(view: View, text: Str) -> Chain? {
  hops = text.skip(0, "[")
  parts = (try text.slice(hops, text.size)).split(']').list()
  base = try parts.first()
  var offsets = List<Offset>()
  for step in parts[1..] { offsets.push(try offset(step)) }
  if offsets.size != hops or hops > max_hops { return none }
  Chain { view, base: try Address.of(try number(base)), offsets }
}

fn offset(text: Str) -> Offset? {
  if text.is_empty() { return 0 }
  if text.strip_prefix("-") is some(distance) { return Offset.of(-(try number(distance))) }
  Offset.of(try number(try text.strip_prefix("+")))
}

// A shape such as `u16`, `i8[20]`, `u8:7` or `u16:4-9[3]`.
pub fn shape(text: Str) -> Shape? {
  (item, length) = text.cut('[')
  (word, bits) = item.cut(':')
  word_size = try size_of_word(word)
  (low_bit, high_bit) = if bits is some(range) {
    try bit_range(range)
  } else {
    (0, 8 * word_size - 1)
  }

  count = if length is some(rest) {
    try ItemCount.of(try number(try rest.strip_suffix("]")))
  } else {
    1
  }

  if not (low_bit <= high_bit < 8 * word_size) or count * word_size > address_count { return none }
  Shape { word_size, is_signed: word.starts_with("i"), low_bit, high_bit, count }
}

table size_of_word(name: Str) -> WordSize? {
  "u8" or "i8"   => 1
  "u16" or "i16" => 2
  "u32" or "i32" => 4
  else           => none
}

fn bit_range(text: Str) -> (Bit, Bit)? {
  (low, high) = text.cut('-')
  (try Bit.of(try number(low)), try Bit.of(try number(high else low)))
}

// A number without a sign, in decimal or after 0x in hexadecimal.
fn number(text: Str) -> Int? {
  if text.strip_prefix("0x") is some(digits) {
    digits.parse_digits(16)
  } else {
    text.parse_digits(10)
  }
}
