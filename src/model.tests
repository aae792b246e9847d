// What README.md says that a watch reads, worked out with no index and no snapshots. This checks
// the hub, so it mustn't import any of the hub's code.

pub type Action = poke(address: Int, byte: Int) | show(window: Int, bank: Int?)

// README.md's ADDRESS and SHAPE.
pub data Location { bank: Int?, base: Int, offsets: List<Int> }
pub data Format { word_size: Int, is_signed: Bool, bits: (Int, Int)?, count: Int? }

// A plain watch, or a collection's count.
pub data Value { format: Format, location: Location }

// A collection, and one of its fields.
pub data Group {
  kind: Kind,
  start: Location,
  step: Int,
  limit: Int,
  fields: List<Member>,
  count: Value?,
}

pub data Member { format: Format, offset: Int }

pub type Kind = array | table | list
pub type Wanted = one(Value) | group(Group)

// The bytes that a history wrote, by bank and position. Work RAM is bank -1.
pub data Replay { windows: Map<Int, Int> = Map(), bytes: Map<(Int, Int), Int> = Map() }

pub fn replay(history: [Action]) -> Replay {
  var state = Replay {}
  for action in history {
    match action {
      :poke(address, byte) => if state.place(address) is some(place) { state.bytes[place] = byte }
      :show(window, some(bank)) => state.windows[window] = bank
      :show(window, none) => _ = state.windows.swap_remove(window)
    }
  }

  state
}

fn Replay.place(self, address: Int) -> (Int, Int)? {
  if address < 0x2000 or address > 0xFFFF { return none }
  if address < 0x8000 { return (-1, address) }
  (try @windows.get(address / 0x2000 - 4), address % 0x2000)
}

// The memory as if all four windows showed the location's bank, if it names one.
fn Replay.seen_by(self, location: Location) -> Replay {
  bank = location.bank else return self
  Replay { ..self, windows: Map.of_pairs([(0, bank), (1, bank), (2, bank), (3, bank)]) }
}

// Whether a location starts in a named bank that no window shows.
pub fn Replay.is_switched_out(self, location: Location) -> Bool {
  location.bank is some(bank) and location.base >= 0x8000 and not @windows.values().has(bank)
}

fn Replay.number(self, address: Int, size: Int) -> Int? {
  var total = 0
  for at in reverse address..address + size {
    total = total * 256 + (@bytes.get(try @place(at)) else 0)
  }

  total
}

fn Replay.address(self, location: Location) -> Int? {
  var address = location.base
  for offset in location.offsets {
    pointer = try @number(address, 2)
    if pointer == 0 { return none }
    address = pointer + offset
  }

  address
}

fn Replay.numbers(self, format: Format, address: Int) -> Text? {
  var text = ""
  for index in 0..(format.count else 1) {
    word = try @number(address + index * format.word_size, format.word_size)
    text.add(" {format.number_in(word)}")
  }

  text
}

fn Replay.value(self, value: Value) -> Text? {
  seen = @seen_by(value.location)
  seen.numbers(value.format, try seen.address(value.location))
}

pub fn Replay.lines(self, name: Str, wanted: Wanted) -> List<Text> {
  match wanted {
    :one(value) => if @value(value) is some(text) { return ["value {name}{text}\n"] }
    :group(group) => if @seen_by(group.start).objects(group, self) is some((objects, ending)) {
      seen = @seen_by(group.start)
      var lines: List<Text> = ["rows {name} {objects.size} {ending}\n"]
      for number, object in objects {
        lines.push("row {name} {number}{seen.fields(group, object) else " broken"}\n")
      }

      return lines
    }
  }

  ["broken {name}\n"]
}

// Where each row's object is, and the ending. A count starts again from the game's own windows.
fn Replay.objects(self, group: Group, game: Replay) -> (List<Int?>, Text)? {
  start = try @address(group.start)
  if @place(start) is none { return none }
  var objects = List<Int?>()
  if group.kind is :list {
    var next = @number(start, 2)
    while next is some(pointer) {
      if pointer == 0 { return (objects, "all") }
      if objects.has(next) { return (objects, "loop") }
      if objects.size == group.limit { return (objects, "more") }
      objects.push(pointer)
      next = @number(pointer + group.step, 2)
    }

    return (objects, "broken")
  }

  var size = group.limit
  if group.count is some(count) { size = try (try game.value(count)).trim().to_int() }

  for number in 0..size {
    if number == group.limit { return (objects, "more") }
    slot = start + number * group.step
    object: Int? = if group.kind is :array { slot } else { @number(slot, 2) }
    objects.push(if object == 0 { none } else { object })
  }

  (objects, "all")
}

fn Replay.fields(self, group: Group, object: Int?) -> Text? {
  var text = ""
  for field in group.fields {
    text.add(try @numbers(field.format, (try object) + field.offset))
  }

  text
}

// Reads the bits from the highest down. In a signed number, the highest is worth minus one.
fn Format.number_in(self, word: Int) -> Int {
  (low, high) = @bits else (0, 8 * @word_size - 1)
  var total = 0
  for position in reverse low..high + 1 {
    bit = word / 2.pow(position) % 2
    total = 2 * total + if @is_signed and position == high { -bit } else { bit }
  }

  total
}

fn Format.text(self) -> Text {
  var shape = "{if @is_signed { "i" } else { "u" }}{8 * @word_size}"
  if @bits is some((low, high)) {
    shape.add(if low == high { ":{low}" } else { ":{low}-{high}" })
  }

  if @count is some(count) { shape.add("[{count}]") }
  shape
}

fn Location.text(self) -> Text {
  var address = "{@base}"
  for offset in @offsets {
    address = "[{address}]{if offset < 0 { "" } else { "+" }}{offset}"
  }

  if @bank is some(bank) { "{bank}:{address}" } else { address }
}

fn Value.text(self) -> Text { "{@format.text()} {@location.text()}" }

pub fn Wanted.request(self, name: Str) -> Text {
  match self {
    :one(value) => "watch {name} {value.text()}"
    :group(Group { kind, start, step, limit, fields, count }) => {
      var line = "collect {name} {kind.name} {start.text()} {step} {limit} "
      line.add(fields.map(field => "{field.format.text()}@{field.offset}").join(","))
      if count is some(value) { line.add(" {value.text()}") }
      line
    }
  }
}
