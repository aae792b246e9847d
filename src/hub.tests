// Compares the hub with a model that has no index and no snapshots. The model keeps the game's
// whole history, and walks every watch again at the end of every frame.
import random
import ./parse

// Everything happens within a few bytes of these edges of pages, windows and valid memory, so that
// writes, pointers and watches often meet.
const edges = [0x2000, 0x2100, 0x8000, 0xA000, 0xFFFD]
const tool_count = 2

type Action = poke(address: Int, byte: Int) | show(window: Int, bank: Int?)

data Subject { base: Int, offsets: List<Int>, word_size: Int, count: Int }
data ModelWatch { subject: Subject, last_line: Text }

data Model {
  history: List<Action> = [],
  finished: List<Action> = [],
  watches: List<Map<Text, ModelWatch>> = List.filled_by(tool_count, _ => Map()),
}

// The bytes that a history wrote, by bank and position. Work RAM is bank -1.
data Replay { windows: Map<Int, Int> = Map(), bytes: Map<(Int, Int), Int> = Map() }

fn replay(history: [Action]) -> Replay {
  var state = Replay {}
  for action in history {
    match action {
      :poke(address, byte) => if state.place(address) is some(place) { state.bytes[place] = byte }
      :show(window, some(bank)) => state.windows[window] = bank
      :show(window, none) => _ = state.windows.swap_remove(window)
    }
  }

  state
}

fn Replay.place(self, address: Int) -> (Int, Int)? {
  if address < 0x2000 or address > 0xFFFF { return none }
  if address < 0x8000 { return (-1, address) }
  (try @windows.get(address / 0x2000 - 4), address % 0x2000)
}

fn Replay.number(self, address: Int, size: Int) -> Int? {
  var total = 0
  for at in reverse address..address + size {
    total = total * 256 + (@bytes.get(try @place(at)) else 0)
  }

  total
}

fn Replay.line(self, name: Str, subject: Subject) -> Text {
  var address = subject.base, line = "value {name}"
  for offset in subject.offsets {
    pointer = @number(address, 2) else return "broken {name}\n"
    if pointer == 0 { return "broken {name}\n" }
    address = pointer + offset
  }

  for index in 0..subject.count {
    item =
      @number(address + index * subject.word_size, subject.word_size) else return "broken {name}\n"
    line.add(" {item}")
  }

  line + "\n"
}

// Takes the same random steps in the hub and in the model.
type Trial { rng: random.Rng, hub: Hub = Hub(), model: Model = Model {} }

fn Trial.near_edge(edit self) -> Int {
  edges[@rng.below(edges.size)] + [-2, -1, 0, 0, 0, 1][@rng.below(6)]
}

fn Trial.output(edit self, id: ToolId) -> Text {
  @hub.take_outbox(id).messages.map(message => message.lines()).join("")
}

fn Trial.publish(edit self, line: Str, actions: [Action]) {
  some(:event(event)) = parse.emulator_line(line) else panic("not an event")
  @hub.apply(event)
  @model.history.extend(actions)
}

fn Trial.write_pointer(edit self) {
  address = @near_edge()
  pointer = if @rng.below(8) == 0 { 0 } else { @near_edge() }
  (low, high) = (pointer % 256, pointer / 256)
  @publish("write {address} {low.hex(2)}{high.hex(2)}", [
    :poke(address, low),
    :poke(address + 1, high),
  ])
}

fn Trial.switch_bank(edit self) {
  window = @rng.below(4)
  if @rng.below(5) == 0 { return @publish("bank {window} none", [:show(window, none)]) }
  bank = @rng.below(2)
  @publish("bank {window} {bank}", [:show(window, bank)])
}

fn Trial.toggle_watch(edit self) {
  id = ToolId(@rng.below(tool_count))
  name = "w{@rng.below(8)}"
  if @model.watches[id].swap_remove(name) is not none {
    @hub.answer(id, parse.request("unwatch {name}"))
    expect @output(id) == "removed {name}\n"
    return
  }

  var subject = Subject {
    base: @near_edge(),
    offsets: [],
    word_size: 1 << @rng.below(3),
    count: 1 + @rng.below(2),
  }

  var address = "{subject.base}"
  for _ in 0..@rng.below(4) {
    offset = [-2, 0, 0, 0, 1, 0x2000][@rng.below(6)]
    subject.offsets.push(offset)
    address = "[{address}]{if offset < 0 { "" } else { "+" }}{offset}"
  }

  @hub.answer(id, parse.request("watch {name} u{8 * subject.word_size}[{subject.count}] {address}"))
  last_line = replay(@model.finished).line(name, subject)
  expect @output(id) == last_line
  @model.watches[id][name] = ModelWatch { subject, last_line }
}

fn Trial.end_frame(edit self, number: Int) {
  @hub.end_frame(number)
  @model.finished = @model.history
  state = replay(@model.finished)
  for id in 0..tool_count {
    var expected = ""
    for name in @model.watches[id].keys().sorted() {
      edit watch = @model.watches[id][name]
      line = state.line(name, watch.subject)
      if line != watch.last_line { expected.add(line) }
      watch.last_line = line
    }

    expect @output(id) == if expected == "" { "" } else { "frame {number}\n{expected}end\n" }
  }
}

fn Trial.restart_emulator(edit self) {
  @hub.detach_emulator()
  expect @hub.attach_emulator()
  @model.history.clear()
  for id in 0..tool_count { expect @output(id) == "offline\nonline\n" }
}

test "tools are told exactly what walking every chain at every frame's end would tell them" {
  set_time_limit(120s)
  var trial = Trial { rng: random.new(each(0..20)) }
  expect trial.hub.attach_emulator()
  for id in 0..tool_count {
    expect trial.hub.add_tool() == id and trial.output(id) == "online\n"
  }

  for step in 0..600 {
    match trial.rng.below(200) {
      0 => trial.restart_emulator()
      1..=30 => trial.switch_bank()
      31..=60 => trial.toggle_watch()
      61..=100 => trial.end_frame(step)
      else => trial.write_pointer()
    }

    for id in 0..tool_count { expect not trial.hub.has_output(id) }
  }
}
