// Compares the hub with the model on random games. The model keeps the game's whole history, and
// walks every watch again at the end of every frame.
import random
import ./model { Action, Format, Group, Kind, Location, Member, Replay, Value, Wanted, replay }
import ./parse

// Everything happens within a few bytes of these edges of pages, windows and valid memory, so that
// writes, pointers and watches often meet.
const edges = [0x2000, 0x2100, 0x8000, 0xA000, 0xFFFD]
const tool_count = 2

// The lines are those that a new watch would have been sent at the end of the last frame.
data ModelWatch { wanted: Wanted, last_lines: List<Text> }

data Model {
  history: List<Action> = [],
  finished: List<Action>? = none,  // There's no valid memory until a frame has ended.
  watches: List<Map<Text, ModelWatch>> = List.filled_by(tool_count, _ => Map()),
}

// The kinds of watch that a game's tools ask for.
table Mix     | has_collections: Bool | names_banks: Bool {
  values      | false                 | false
  collections | true                  | false
  banks       | true                  | true
}

// A game could draw a kind of watch and yet never test it, because it was always broken. So the
// lines that tools are sent have to show each of these.
fn Mix.features(self) -> List<Text> {
  match self {
    :values => ["negative number", "bit field", "array over pages", "longest chain"]
    :collections => {
      events = ["ends all", "ends more", "row reads", "row breaks", "breaks"]
      Kind.all.flat_map(kind => events.map(event => "{kind.name} {event}"))
        + ["list ends loop", "list ends broken"]
    }
    :banks => ["value", "array", "table", "list", "count"].map(part => "{part} switched out")
  }
}

// Which of those a watch's line shows.
fn features_of(wanted: Wanted, line: Str, state: Replay) -> List<Text> {
  var features = List<Text>()
  match wanted {
    :one(Value { format, location }) => {
      if line.starts_with("value") {
        if line.contains(" -") { features.push("negative number") }
        if format.bits is not none { features.push("bit field") }
        if (format.count else 1) * format.word_size > 512 { features.push("array over pages") }
        if location.offsets.size == 16 { features.push("longest chain") }
      }

      if state.is_switched_out(location) { features.push("value switched out") }
    }
    :group(Group { kind, start, count, .. }) => {
      features.push(
        kind.name + match line.words().list() {
          ["rows", _, _, ending] => " ends {ending}"
          ["row", _, _, "broken"] => " row breaks"
          ["row", ..] => " row reads"
          else => " breaks"
        }
      )

      if state.is_switched_out(start) { features.push("{kind.name} switched out") }
      if count is some(value) and state.is_switched_out(value.location) {
        features.push("count switched out")
      }
    }
  }

  features
}

// Takes the same random steps in the hub and in the model.
type Trial {
  rng: random.Rng,
  mix: Mix,
  hub: Hub = Hub(64),
  model: Model = Model {},
  features_shown: Set<Text> = Set(),
}

fn Trial.near_edge(edit self) -> Int {
  edges[@rng.below(edges.size)] + [-2, -1, 0, 0, 0, 1][@rng.below(6)]
}

fn Trial.output(edit self, id: ToolId) -> Text {
  @hub.take_outbox(id).messages.map(message => message.lines()).join("")
}

fn Trial.publish(edit self, line: Str, actions: [Action]) {
  some(:event(event)) = parse.emulator_line(line) else panic("not an event")
  @hub.apply(event)
  @model.history.extend(actions)
}

fn Trial.write_pointer(edit self) {
  address = @near_edge()
  pointer = if @rng.below(8) == 0 { 0 } else { @near_edge() }
  (low, high) = (pointer % 256, pointer / 256)
  @publish("write {address} {low.hex(2)}{high.hex(2)}", [
    :poke(address, low),
    :poke(address + 1, high),
  ])
}

// Changes a byte that may be in the middle of a long array, pages away from both of its ends.
fn Trial.write_item(edit self) {
  address = min(@near_edge() + @rng.below(0x400), 0xFFFF)
  byte = @rng.below(256)
  @publish("write {address} {byte.hex(2)}", [:poke(address, byte)])
}

fn Trial.switch_bank(edit self) {
  window = @rng.below(4)
  if @rng.below(5) == 0 { return @publish("bank {window} none", [:show(window, none)]) }
  bank = @rng.below(2)
  @publish("bank {window} {bank}", [:show(window, bank)])
}

fn Trial.random_value(edit self) -> Value {
  word_size = 1 << @rng.below(3)
  low = @rng.below(8 * word_size)
  high = low + @rng.below(8 * word_size - low)
  location = @random_location()
  format = Format {
    word_size,
    is_signed: @rng.below(2) == 0,
    bits: if @rng.below(3) == 0 { (low, high) } else { none },
    count: if @rng.below(3) == 0 { none } else { 1 + @rng.below([2, 8, 600][@rng.below(3)]) },
  }

  Value { format, location }
}

fn Trial.random_location(edit self) -> Location {
  hops = [0, 1, 2, 3, 4 + @rng.below(12), 16][@rng.below(6)]

  // A long chain has only a few offsets that aren't zero, or it would nearly always be broken.
  var offsets = List<Int>()
  for _ in 0..hops {
    offsets.push(if @rng.below(hops) < 3 { [-2, 0, 0, 0, 1, 0x2000][@rng.below(6)] } else { 0 })
  }

  Location {
    // The game never switches in bank 63.
    bank: if @mix.names_banks { [none, none, 0, 0, 1, 1, 63][@rng.below(7)] } else { none },
    base: @near_edge(),
    offsets,
  }
}

// One unsigned number. Its chain is usually short, so that a collection is seldom broken as a
// whole.
fn Trial.random_number(edit self) -> Value {
  Value { format, location } = @random_value()
  hops = if @rng.below(4) > 0 { @rng.below(2) } else { location.offsets.size }
  Value {
    format: Format { ..format, is_signed: false, count: none },
    location: Location { ..location, offsets: location.offsets.first_items(hops) },
  }
}

fn Trial.random_distance(edit self) -> Int { [0, 0, 0, 1, 2, 0x100, 0x2000, 0xFFFF][@rng.below(8)] }

fn Trial.random_member(edit self) -> Member {
  var format = @random_value().format
  format.count = format.count.map(items => 1 + items % 4)
  Member { format, offset: @random_distance() }
}

fn Trial.random_group(edit self) -> Group {
  kind = Kind.all[@rng.below(3)]
  fields = List.filled_by([1, 1, 2, 3, 16][@rng.below(5)], _ => @random_member())
  Group {
    kind,
    start: @random_number().location,
    step: @random_distance(),
    limit: [1, 2, 3, 12][@rng.below(4)],
    fields,
    count: if kind is not :list and @rng.below(2) == 0 { @random_number() } else { none },
  }
}

fn Trial.toggle_watch(edit self) {
  id = ToolId(@rng.below(tool_count))
  name = "w{@rng.below(8)}"
  if @model.watches[id].swap_remove(name) is not none {
    @hub.answer(id, parse.request("unwatch {name}"))
    expect @output(id) == "removed {name}\n"
    return
  }

  is_group = @mix.has_collections and @rng.below(4) > 0
  wanted: Wanted = if is_group { :group(@random_group()) } else { :one(@random_value()) }
  @hub.answer(id, parse.request(wanted.request(name)))
  last_lines =
    @model.finished.map(past => replay(past).lines(name, wanted)) else ["broken {name}\n"]
  expect @output(id) == last_lines.join("")
  @model.watches[id][name] = ModelWatch { wanted, last_lines }
}

fn Trial.end_frame(edit self, number: Int) {
  @hub.end_frame(number)
  @model.finished = @model.history
  state = replay(@model.history)
  for id in 0..tool_count {
    var expected = ""
    for name in @model.watches[id].keys().sorted() {
      edit watch = @model.watches[id][name]
      lines = state.lines(name, watch.wanted)
      for line in lines {
        if watch.last_lines.has(line) { continue }
        expected.add(line)
        @features_shown.extend(features_of(watch.wanted, line, state))
      }

      watch.last_lines = lines
    }

    expect @output(id) == if expected == "" { "" } else { "frame {number}\n{expected}end\n" }
  }
}

fn Trial.restart_emulator(edit self) {
  @hub.detach_emulator()
  expect @hub.attach_emulator()
  @model.history.clear()
  for id in 0..tool_count { expect @output(id) == "offline\nonline\n" }
}

// Returns the features that the game showed.
fn play_game(seed: Int, mix: Mix) -> Set<Text> {
  var trial = Trial { rng: random.new(seed), mix }
  expect trial.hub.attach_emulator()
  for id in 0..tool_count {
    expect trial.hub.add_tool() == id and trial.output(id) == "online\n"
  }

  for step in 0..700 {
    match trial.rng.below(230) {
      0 => trial.restart_emulator()
      1..=30 => trial.switch_bank()
      31..=60 => trial.toggle_watch()
      61..=100 => trial.end_frame(step)
      101..=130 => trial.write_item()
      else => trial.write_pointer()
    }

    for id in 0..tool_count { expect trial.hub.outbox_level(id) is :empty }
  }

  trial.features_shown
}

test "tools are told exactly the lines of a fresh walk of each watch that they don't have" {
  set_time_limit(360s)
  mix = each(Mix.all)
  first_seed = each(0, 10, 20)
  var shown = Set<Text>()
  for seed in first_seed..first_seed + 10 { shown.add_all(play_game(seed, mix)) }
  expect mix.features().filter(feature => not shown.has(feature)) == []
}
