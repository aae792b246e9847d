import ./helpers { bytes_held, collect, memory_after, query_of }

// A watchlist, and everything that the emulator has sent so far.
type Game { watchlist: Watchlist = Watchlist(), lines: List<Text> }

fn Game.memory(self) -> Snapshot { memory_after(@lines.map(line => line[..])) }

fn Game.watch(edit self, name: Str, shape: Str, chain: Str) -> Reading {
  @watchlist.add(name, :plain(query_of(shape, chain)), @memory())
}

fn Game.frame(edit self, lines: [Str]) -> List<(Text, Report)> {
  before = @memory()
  for line in lines { @lines.push(line) }
  @watchlist.advance(Diff(before, @memory())).into_list()
}

test "a watch follows its object, and forgets where that used to be" {
  var game = Game { lines: ["write 0x2000 0030", "write 0x3004 64"] }
  expect game.watch("hp", "u8", "[0x2000]+4") == :value([100])
  expect game.frame(["write 0x2000 0040", "write 0x4004 64"]).is_empty()
  expect game.watchlist.readers.of_pages(Set<Int>.of([0x30])).is_empty()
  expect game.frame(["write 0x3004 01"]).is_empty()
  expect game.frame(["write 0x4004 63"]) == [("hp", :value([99]))]
}

test "a chain is broken once, however it goes on breaking, and recovers even to its old value" {
  var game = Game { lines: ["write 0x2000 0030"] }
  expect game.watch("hp", "u8", "[0x2000]") == :value([0])
  expect game.frame(["write 0x2000 0000"]) == [("hp", :broken)]
  expect game.frame(["write 0x2000 0010"]).is_empty()
  expect game.frame(["write 0x2000 00A0"]).is_empty()
  expect game.frame(["bank 1 7"]) == [("hp", :value([0]))]
}

test "a bit field ignores the other bits of its byte" {
  var game = Game { lines: [] }
  expect game.watch("has_key", "u8:2", "0x2000") == :value([0])
  expect game.frame(["write 0x2000 FB"]).is_empty()
  expect game.frame(["write 0x2000 04"]) == [("has_key", :value([1]))]
}

test "a name can be used again once its watch is removed" {
  var game = Game { lines: [] }
  _ = game.watch("hp", "u8", "0x2000")
  expect game.watch("hp", "u8", "0x3000") fails :name_taken
  game.watchlist.remove("hp")
  expect game.watchlist.remove("hp") fails :no_such_watch
  expect game.frame(["write 0x2000 01"]).is_empty()
  expect game.watch("hp", "u8", "0x3000") == :value([0])
}

test "a tool may have 1,024 watches" {
  memory = memory_after([])
  var watchlist = Watchlist()
  for number in 0..1024 {
    _ = watchlist.add("w{number}", :plain(query_of("u8", "0x2000")), memory)
  }

  expect watchlist.add("more", :plain(query_of("u8", "0x2000")), memory) fails :too_many_watches
}

test "a tool's watches may read 64 KiB in all" {
  var game = Game { lines: [] }
  _ = game.watch("most", "u8[65535]", "0")
  expect game.watch("two", "u16", "0x2000") fails :too_many_bytes
  expect game.watch("one", "u8", "0x2000") == :value([0])
}

test "a collection is one of the 1,024 watches" {
  memory = memory_after([])
  topic = Topic.collection(collect("list 0x2000 0 9 u8@2"))
  var watchlist = Watchlist()
  for number in 0..1024 { _ = watchlist.add("c{number}", topic, memory) }
  expect watchlist.add("more", topic, memory) fails :too_many_watches
  expect watchlist.add("more", :plain(query_of("u8", "0")), memory) fails :too_many_watches
}

test "a collection counts for the same bytes, whatever its kind or its size" {
  (kind, count) = each(("array", ""), ("array", "u32 0x2000"), ("table", ""), ("list", ""))
  var game = Game { lines: [] }
  objects = collect("{kind} 0x2000 2 1000 u32:0[15]@0,u16@0,u8@0 {count}")
  _ = game.watchlist.add("most", :collection(objects), game.memory())
  expect game.watch("rest", "u8[537]", "0") fails :too_many_bytes
  expect game.watch("rest", "u8[536]", "0") == :broken
}

test "a watch that names a bank counts for the same bytes" {
  var game = Game { lines: [] }
  _ = game.watch("most", "u8[65535]", "3:0")
  expect game.watch("two", "u16", "3:0x8000") fails :too_many_bytes
  expect game.watch("one", "u8", "3:0x8000") == :value([0])
}

type Batch = Int where 1 <= it <= 300
type Spread = value | array | collection
type Step = add(Batch, Spread) | remove_oldest(Batch) | remove_newest(Batch) | move | break_chains
type History = List<Step> where it.size <= 12

// Each watch is behind the pointer at 0x2000, in one of 16 banks.
fn Spread.topic(self, number: Int) -> Topic {
  address = "{number % 16}:[0x2000]"
  match self {
    :value => :plain(query_of("u8", address))
    :array => :plain(query_of("u8[40]", "{address}+240"))
    :collection => :collection(collect("array {address} 512 4 u8@0,u8@256"))
  }
}

// One watch stays throughout on each page of work RAM, so that none of them is ever left empty.
fn after_history(history: History) -> Game {
  var game = Game { lines: ["write 0x2000 0078"] }, added = 0, moves = 0
  _ = game.watchlist.add("ram", :collection(collect("array 0x2000 256 96 u8@0")), game.memory())
  for step in history {
    memory = game.memory()
    names = game.watchlist.watches.keys().filter(name => name != "ram").sorted()
    match step {
      :add(count, spread) => for _ in 0..min(count, 1023 - names.size) {
        added += 1
        _ = game.watchlist.add(added.zero_pad(4), spread.topic(added), memory)
      }
      :remove_oldest(count) => for name in names.first_items(count) { game.watchlist.remove(name) }
      :remove_newest(count) => for name in names.last_items(count) { game.watchlist.remove(name) }
      :move => {
        moves += 1
        _ = game.frame(["write 0x2000 00{(0x70 + moves % 2 * 0x20 - 4 * moves).hex(2)}"])
      }
      :break_chains => _ = game.frame(["write 0x2000 0000"])
    }
  }

  game
}

// A map may have room for a few times its entries, so the two needn't be equal.
fn expect_no_trace_of(history: History) {
  game = after_history(history)
  memory = game.memory()
  without_history = bytes_held(() => {
    var fresh = Watchlist()
    for name, watch in game.watchlist.watches { _ = fresh.add(name, watch.topic, memory) }
    fresh
  })

  expect bytes_held(() => after_history(history).watchlist) <= 3 * without_history
}

test "watches take about the memory that they would if they'd just been added" (history: History) {
  expect_no_trace_of(history)
}

test "a tool that had all the watches that it may gets its memory back" {
  additions = List.filled(4, Step.add(300, each(Spread.all)))
  removals = List.filled(4, each(Step.remove_oldest(255), Step.remove_newest(255)))
  expect_no_trace_of(additions + [:move, :move] + removals)
}
