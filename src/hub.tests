// Compares the hub with a model that has no index and no snapshots. The model keeps the game's
// whole history, and walks every watch again at the end of every frame.
import random
import ./parse

// Everything happens within a few bytes of these edges of pages, windows and valid memory, so that
// writes, pointers and watches often meet.
const edges = [0x2000, 0x2100, 0x8000, 0xA000, 0xFFFD]
const tool_count = 2

type Action = poke(address: Int, byte: Int) | show(window: Int, bank: Int?)

// README.md's ADDRESS and SHAPE.
data Location { bank: Int?, base: Int, offsets: List<Int> }
data Format { word_size: Int, is_signed: Bool, bits: (Int, Int)?, count: Int? }

// A plain watch, or a collection's count.
data Value { format: Format, location: Location }

// A collection, and one of its fields.
data Group {
  kind: Kind,
  start: Location,
  step: Int,
  limit: Int,
  fields: List<Member>,
  count: Value?,
}

data Member { format: Format, offset: Int }

type Kind = array | table | list
type Wanted = one(Value) | group(Group)

// The lines are those that a new watch would have been sent at the end of the last frame.
data ModelWatch { wanted: Wanted, last_lines: List<Text> }

data Model {
  history: List<Action> = [],
  finished: List<Action>? = none,  // There's no valid memory until a frame has ended.
  watches: List<Map<Text, ModelWatch>> = List.filled_by(tool_count, _ => Map()),
}

// The bytes that a history wrote, by bank and position. Work RAM is bank -1.
data Replay { windows: Map<Int, Int> = Map(), bytes: Map<(Int, Int), Int> = Map() }

fn replay(history: [Action]) -> Replay {
  var state = Replay {}
  for action in history {
    match action {
      :poke(address, byte) => if state.place(address) is some(place) { state.bytes[place] = byte }
      :show(window, some(bank)) => state.windows[window] = bank
      :show(window, none) => _ = state.windows.swap_remove(window)
    }
  }

  state
}

fn Replay.place(self, address: Int) -> (Int, Int)? {
  if address < 0x2000 or address > 0xFFFF { return none }
  if address < 0x8000 { return (-1, address) }
  (try @windows.get(address / 0x2000 - 4), address % 0x2000)
}

// The memory as if all four windows showed the location's bank, if it names one.
fn Replay.seen_by(self, location: Location) -> Replay {
  bank = location.bank else return self
  Replay { ..self, windows: Map.of_pairs([(0, bank), (1, bank), (2, bank), (3, bank)]) }
}

// Whether a location starts in a named bank that no window shows.
fn Replay.is_switched_out(self, location: Location) -> Bool {
  location.bank is some(bank) and location.base >= 0x8000 and not @windows.values().has(bank)
}

fn Replay.number(self, address: Int, size: Int) -> Int? {
  var total = 0
  for at in reverse address..address + size {
    total = total * 256 + (@bytes.get(try @place(at)) else 0)
  }

  total
}

fn Replay.address(self, location: Location) -> Int? {
  var address = location.base
  for offset in location.offsets {
    pointer = try @number(address, 2)
    if pointer == 0 { return none }
    address = pointer + offset
  }

  address
}

fn Replay.numbers(self, format: Format, address: Int) -> Text? {
  var text = ""
  for index in 0..(format.count else 1) {
    word = try @number(address + index * format.word_size, format.word_size)
    text.add(" {format.number_in(word)}")
  }

  text
}

fn Replay.value(self, value: Value) -> Text? {
  seen = @seen_by(value.location)
  seen.numbers(value.format, try seen.address(value.location))
}

fn Replay.lines(self, name: Str, wanted: Wanted) -> List<Text> {
  match wanted {
    :one(value) => if @value(value) is some(text) { return ["value {name}{text}\n"] }
    :group(group) => if @seen_by(group.start).objects(group, self) is some((objects, ending)) {
      seen = @seen_by(group.start)
      var lines: List<Text> = ["rows {name} {objects.size} {ending}\n"]
      for number, object in objects {
        lines.push("row {name} {number}{seen.fields(group, object) else " broken"}\n")
      }

      return lines
    }
  }

  ["broken {name}\n"]
}

// Where each row's object is, and the ending. A count starts again from the game's own windows.
fn Replay.objects(self, group: Group, game: Replay) -> (List<Int?>, Text)? {
  start = try @address(group.start)
  if @place(start) is none { return none }
  var objects = List<Int?>()
  if group.kind is :list {
    var next = @number(start, 2)
    while next is some(pointer) {
      if pointer == 0 { return (objects, "all") }
      if objects.has(next) { return (objects, "loop") }
      if objects.size == group.limit { return (objects, "more") }
      objects.push(pointer)
      next = @number(pointer + group.step, 2)
    }

    return (objects, "broken")
  }

  var size = group.limit
  if group.count is some(count) { size = try (try game.value(count)).trim().to_int() }

  for number in 0..size {
    if number == group.limit { return (objects, "more") }
    slot = start + number * group.step
    object: Int? = if group.kind is :array { slot } else { @number(slot, 2) }
    objects.push(if object == 0 { none } else { object })
  }

  (objects, "all")
}

fn Replay.fields(self, group: Group, object: Int?) -> Text? {
  var text = ""
  for field in group.fields {
    text.add(try @numbers(field.format, (try object) + field.offset))
  }

  text
}

// Reads the bits from the highest down. In a signed number, the highest is worth minus one.
fn Format.number_in(self, word: Int) -> Int {
  (low, high) = @bits else (0, 8 * @word_size - 1)
  var total = 0
  for position in reverse low..high + 1 {
    bit = word / 2.pow(position) % 2
    total = 2 * total + if @is_signed and position == high { -bit } else { bit }
  }

  total
}

fn Format.text(self) -> Text {
  var shape = "{if @is_signed { "i" } else { "u" }}{8 * @word_size}"
  if @bits is some((low, high)) {
    shape.add(if low == high { ":{low}" } else { ":{low}-{high}" })
  }

  if @count is some(count) { shape.add("[{count}]") }
  shape
}

fn Location.text(self) -> Text {
  var address = "{@base}"
  for offset in @offsets {
    address = "[{address}]{if offset < 0 { "" } else { "+" }}{offset}"
  }

  if @bank is some(bank) { "{bank}:{address}" } else { address }
}

fn Value.text(self) -> Text { "{@format.text()} {@location.text()}" }

fn Wanted.request(self, name: Str) -> Text {
  match self {
    :one(value) => "watch {name} {value.text()}"
    :group(Group { kind, start, step, limit, fields, count }) => {
      var line = "collect {name} {kind.name} {start.text()} {step} {limit} "
      line.add(fields.map(field => "{field.format.text()}@{field.offset}").join(","))
      if count is some(value) { line.add(" {value.text()}") }
      line
    }
  }
}

// The kinds of watch that a game's tools ask for.
table Mix     | has_collections: Bool | names_banks: Bool {
  values      | false                 | false
  collections | true                  | false
  banks       | true                  | true
}

// A game could draw a kind of watch and yet never test it, because it was always broken. So the
// lines that tools are sent have to show each of these.
fn Mix.features(self) -> List<Text> {
  match self {
    :values => ["negative number", "bit field", "array over pages", "longest chain"]
    :collections => {
      events = ["ends all", "ends more", "row reads", "row breaks", "breaks"]
      Kind.all.flat_map(kind => events.map(event => "{kind.name} {event}"))
        + ["list ends loop", "list ends broken"]
    }
    :banks => ["value", "array", "table", "list", "count"].map(part => "{part} switched out")
  }
}

// Which of those a watch's line shows.
fn features_of(wanted: Wanted, line: Str, state: Replay) -> List<Text> {
  var features = List<Text>()
  match wanted {
    :one(Value { format, location }) => {
      if line.starts_with("value") {
        if line.contains(" -") { features.push("negative number") }
        if format.bits is not none { features.push("bit field") }
        if (format.count else 1) * format.word_size > 512 { features.push("array over pages") }
        if location.offsets.size == 16 { features.push("longest chain") }
      }

      if state.is_switched_out(location) { features.push("value switched out") }
    }
    :group(Group { kind, start, count, .. }) => {
      features.push(
        kind.name + match line.words().list() {
          ["rows", _, _, ending] => " ends {ending}"
          ["row", _, _, "broken"] => " row breaks"
          ["row", ..] => " row reads"
          else => " breaks"
        }
      )

      if state.is_switched_out(start) { features.push("{kind.name} switched out") }
      if count is some(value) and state.is_switched_out(value.location) {
        features.push("count switched out")
      }
    }
  }

  features
}

// Takes the same random steps in the hub and in the model.
type Trial {
  rng: random.Rng,
  mix: Mix,
  hub: Hub = Hub(64),
  model: Model = Model {},
  features_shown: Set<Text> = Set(),
}

fn Trial.near_edge(edit self) -> Int {
  edges[@rng.below(edges.size)] + [-2, -1, 0, 0, 0, 1][@rng.below(6)]
}

fn Trial.output(edit self, id: ToolId) -> Text {
  @hub.take_outbox(id).messages.map(message => message.lines()).join("")
}

fn Trial.publish(edit self, line: Str, actions: [Action]) {
  some(:event(event)) = parse.emulator_line(line) else panic("not an event")
  @hub.apply(event)
  @model.history.extend(actions)
}

fn Trial.write_pointer(edit self) {
  address = @near_edge()
  pointer = if @rng.below(8) == 0 { 0 } else { @near_edge() }
  (low, high) = (pointer % 256, pointer / 256)
  @publish("write {address} {low.hex(2)}{high.hex(2)}", [
    :poke(address, low),
    :poke(address + 1, high),
  ])
}

// Changes a byte that may be in the middle of a long array, pages away from both of its ends.
fn Trial.write_item(edit self) {
  address = min(@near_edge() + @rng.below(0x400), 0xFFFF)
  byte = @rng.below(256)
  @publish("write {address} {byte.hex(2)}", [:poke(address, byte)])
}

fn Trial.switch_bank(edit self) {
  window = @rng.below(4)
  if @rng.below(5) == 0 { return @publish("bank {window} none", [:show(window, none)]) }
  bank = @rng.below(2)
  @publish("bank {window} {bank}", [:show(window, bank)])
}

fn Trial.random_value(edit self) -> Value {
  word_size = 1 << @rng.below(3)
  low = @rng.below(8 * word_size)
  high = low + @rng.below(8 * word_size - low)
  location = @random_location()
  format = Format {
    word_size,
    is_signed: @rng.below(2) == 0,
    bits: if @rng.below(3) == 0 { (low, high) } else { none },
    count: if @rng.below(3) == 0 { none } else { 1 + @rng.below([2, 8, 600][@rng.below(3)]) },
  }

  Value { format, location }
}

fn Trial.random_location(edit self) -> Location {
  hops = [0, 1, 2, 3, 4 + @rng.below(12), 16][@rng.below(6)]

  // A long chain has only a few offsets that aren't zero, or it would nearly always be broken.
  var offsets = List<Int>()
  for _ in 0..hops {
    offsets.push(if @rng.below(hops) < 3 { [-2, 0, 0, 0, 1, 0x2000][@rng.below(6)] } else { 0 })
  }

  Location {
    // The game never switches in bank 63.
    bank: if @mix.names_banks { [none, none, 0, 0, 1, 1, 63][@rng.below(7)] } else { none },
    base: @near_edge(),
    offsets,
  }
}

// One unsigned number. Its chain is usually short, so that a collection is seldom broken as a
// whole.
fn Trial.random_number(edit self) -> Value {
  Value { format, location } = @random_value()
  hops = if @rng.below(4) > 0 { @rng.below(2) } else { location.offsets.size }
  Value {
    format: Format { ..format, is_signed: false, count: none },
    location: Location { ..location, offsets: location.offsets.first_items(hops) },
  }
}

fn Trial.random_distance(edit self) -> Int { [0, 0, 0, 1, 2, 0x100, 0x2000, 0xFFFF][@rng.below(8)] }

fn Trial.random_member(edit self) -> Member {
  var format = @random_value().format
  format.count = format.count.map(items => 1 + items % 4)
  Member { format, offset: @random_distance() }
}

fn Trial.random_group(edit self) -> Group {
  kind = Kind.all[@rng.below(3)]
  fields = List.filled_by([1, 1, 2, 3, 16][@rng.below(5)], _ => @random_member())
  Group {
    kind,
    start: @random_number().location,
    step: @random_distance(),
    limit: [1, 2, 3, 12][@rng.below(4)],
    fields,
    count: if kind is not :list and @rng.below(2) == 0 { @random_number() } else { none },
  }
}

fn Trial.toggle_watch(edit self) {
  id = ToolId(@rng.below(tool_count))
  name = "w{@rng.below(8)}"
  if @model.watches[id].swap_remove(name) is not none {
    @hub.answer(id, parse.request("unwatch {name}"))
    expect @output(id) == "removed {name}\n"
    return
  }

  is_group = @mix.has_collections and @rng.below(4) > 0
  wanted: Wanted = if is_group { :group(@random_group()) } else { :one(@random_value()) }
  @hub.answer(id, parse.request(wanted.request(name)))
  last_lines =
    @model.finished.map(past => replay(past).lines(name, wanted)) else ["broken {name}\n"]
  expect @output(id) == last_lines.join("")
  @model.watches[id][name] = ModelWatch { wanted, last_lines }
}

fn Trial.end_frame(edit self, number: Int) {
  @hub.end_frame(number)
  @model.finished = @model.history
  state = replay(@model.history)
  for id in 0..tool_count {
    var expected = ""
    for name in @model.watches[id].keys().sorted() {
      edit watch = @model.watches[id][name]
      lines = state.lines(name, watch.wanted)
      for line in lines {
        if watch.last_lines.has(line) { continue }
        expected.add(line)
        @features_shown.extend(features_of(watch.wanted, line, state))
      }

      watch.last_lines = lines
    }

    expect @output(id) == if expected == "" { "" } else { "frame {number}\n{expected}end\n" }
  }
}

fn Trial.restart_emulator(edit self) {
  @hub.detach_emulator()
  expect @hub.attach_emulator()
  @model.history.clear()
  for id in 0..tool_count { expect @output(id) == "offline\nonline\n" }
}

// Returns the features that the game showed.
fn play_game(seed: Int, mix: Mix) -> Set<Text> {
  var trial = Trial { rng: random.new(seed), mix }
  expect trial.hub.attach_emulator()
  for id in 0..tool_count {
    expect trial.hub.add_tool() == id and trial.output(id) == "online\n"
  }

  for step in 0..700 {
    match trial.rng.below(230) {
      0 => trial.restart_emulator()
      1..=30 => trial.switch_bank()
      31..=60 => trial.toggle_watch()
      61..=100 => trial.end_frame(step)
      101..=130 => trial.write_item()
      else => trial.write_pointer()
    }

    for id in 0..tool_count { expect trial.hub.outbox_level(id) is :empty }
  }

  trial.features_shown
}

test "tools are told exactly the lines of a fresh walk of each watch that they don't have" {
  set_time_limit(360s)
  mix = each(Mix.all)
  first_seed = each(0, 10, 20)
  var shown = Set<Text>()
  for seed in first_seed..first_seed + 10 { shown.add_all(play_game(seed, mix)) }
  expect mix.features().filter(feature => not shown.has(feature)) == []
}
