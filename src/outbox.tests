import ./diff { Diff }
import ./helpers { bytes_held, collect, memory_after, query_of }
import ./reading { Reading }
import ./watchlist { Changes, Watchlist }

test "after a message that doesn't fit, even a small one is left out" {
  large = Message.watching("map", :value(List.filled(0x10000, 0)))
  var outbox = Outbox()
  for _ in 0..15 { outbox.push(large) }
  expect not outbox.has_overflowed

  outbox.push(large)
  outbox.push(:offline)
  expect outbox.has_overflowed and outbox.messages.size == 15
}

test "an outbox can be filled to its last byte" {
  var outbox = Outbox()
  for _ in 0..65_536 { outbox.push(:online) }
  expect not outbox.has_overflowed

  outbox.push(:offline)
  expect outbox.has_overflowed and outbox.messages.size == 65_536
}

// How many frames of one changed watch an outbox holds, and how many bytes of text they come to.
fn capacity_for(name: Str, numbers: Size) -> (Int, Int) {
  changes = Changes.of_pairs([(name, :value(List.filled(numbers, 0)))])
  var outbox = Outbox()
  while not outbox.has_overflowed { outbox.push(:frame(outbox.messages.size, changes)) }
  (outbox.messages.size, outbox.messages.sum(message => message.lines().size))
}

test "the limit counts what the hub holds, and not the text that a tool receives" {
  expect capacity_for("x", 1) == (31_775, 815_040)
  expect capacity_for("ram", 0x6000) == (42, 2_065_340)
}

fn load_alone(message: Message) -> Int {
  var outbox = Outbox()
  outbox.push(message)
  outbox.load
}

test "a collection counts 128 bytes for each line and 8 for each number, beside its message's" {
  reading = Reading.rows([[1, 2, 3], none], :all)
  whole = Report.whole(reading)
  one_row = Report.between(reading, :rows([[1, 2, 4], none], :all))
  expect load_alone(:watching("e", whole)) == 128 + 3 * 128 + 3 * 8
  expect load_alone(:frame(1, Changes.of_pairs([("e", whole)]))) == 128 + 3 * 128 + 3 * 8
  expect load_alone(:frame(1, Changes.of_pairs([("e", one_row)]))) == 128 + 128 + 3 * 8
  expect load_alone(:watching("e", :broken)) == 128
  expect load_alone(:frame(1, Changes.of_pairs([("e", :broken)]))) == 128 + 128
}

// A tool's bytes buy the most with 1,024 watches, and with rows of one number.
test "an outbox that's half full has room for the largest frame and the largest reply" {
  var outbox = Outbox()
  for _ in 0..32_768 { outbox.push(:online) }
  expect outbox.level() is :up_to_half

  row_count = 65_536 / 3 / 1024 + 1
  report = Report.whole(:rows(List.filled(row_count, [0]), :all))
  outbox.push(:frame(1, Changes.of_pairs(List.filled_by(1024, n => ("c{n}", report)))))
  outbox.push(:watching("c", Report.whole(:rows(List.filled(1024, List.filled(62, 0)), :all))))
  expect outbox.level() is :over_half
}

type WatchCount = Int where 1 <= it <= 130
type Few = Int where 1 <= it <= 12

// Each watch is a value, or else a collection with this many rows and perhaps a count.
data Watching { watch_count: WatchCount, numbers: Few, rows: Few?, is_counted: Bool }

// Queues frames that change every watch, until a sixteenth of the outbox is used.
fn Watching.outbox(self) -> Outbox {
  (low, high) = (memory_after(["write 0x2000 01"]), memory_after(["write 0x2000 02"]))
  diffs = [Diff(low, high), Diff(high, low)]
  count = if @is_counted { "u8 0x2000" } else { "" }
  var watchlist = Watchlist(), outbox = Outbox()
  for number in 0..@watch_count {
    _ = watchlist.add(
      number.zero_pad(64),
      match @rows {
        some(rows) => :collection(collect("array 0x2000 0 {rows} u8[{@numbers}]@0 {count}"))
        none => :plain(query_of("u8[{@numbers}]", "0x2000"))
      },
      low,
    )
  }

  while outbox.load < max_load / 16 {
    outbox.push(:frame(1, watchlist.advance(diffs[outbox.messages.size % 2])))
  }

  outbox
}

// The most memory that an outbox with this load holds. The number of places in a hub rests on it.
pub fn most_memory_for(load: Int) -> Int { load * 19 / 10 }

fn expect_memory_near_load(watching: Watching) {
  expect bytes_held(() => watching.outbox()) <= most_memory_for(watching.outbox().load)
}

test "an outbox holds at most 1.9 times the memory that it counts" (watching: Watching) {
  expect_memory_near_load(watching)
}

test "that holds for the frames with the most to hold for each line" {
  watch_count = each(1, 9, 17, 129)
  expect_memory_near_load(Watching { watch_count, numbers: 1, rows: 1, is_counted: false })
}
