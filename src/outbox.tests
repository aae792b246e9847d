import ./reading { Reading }
import ./watchlist { Changes }

test "after a message that doesn't fit, even a small one is left out" {
  large = Message.watching("map", :value(List.filled(0x10000, 0)))
  var outbox = Outbox()
  for _ in 0..15 { outbox.push(large) }
  expect not outbox.has_overflowed

  outbox.push(large)
  outbox.push(:offline)
  expect outbox.has_overflowed and outbox.messages.size == 15
}

test "an outbox can be filled to its last byte" {
  var outbox = Outbox()
  for _ in 0..65_536 { outbox.push(:online) }
  expect not outbox.has_overflowed

  outbox.push(:offline)
  expect outbox.has_overflowed and outbox.messages.size == 65_536
}

// How many frames of one changed watch an outbox holds, and how many bytes of text they come to.
fn capacity_for(name: Str, numbers: Size) -> (Int, Int) {
  changes = Changes.of_pairs([(name, :value(List.filled(numbers, 0)))])
  var outbox = Outbox()
  while not outbox.has_overflowed { outbox.push(:frame(outbox.messages.size, changes)) }
  (outbox.messages.size, outbox.messages.sum(message => message.lines().size))
}

test "the limit counts what the hub holds, and not the text that a tool receives" {
  expect capacity_for("x", 1) == (31_775, 815_040)
  expect capacity_for("ram", 0x6000) == (42, 2_065_340)
}

fn load_alone(message: Message) -> Int {
  var outbox = Outbox()
  outbox.push(message)
  outbox.load
}

test "a collection counts 128 bytes for each line and 8 for each number, beside its message's" {
  reading = Reading.rows([[1, 2, 3], none], :all)
  whole = Report.whole(reading)
  one_row = Report.between(reading, :rows([[1, 2, 4], none], :all))
  expect load_alone(:watching("e", whole)) == 128 + 3 * 128 + 3 * 8
  expect load_alone(:frame(1, Changes.of_pairs([("e", whole)]))) == 128 + 3 * 128 + 3 * 8
  expect load_alone(:frame(1, Changes.of_pairs([("e", one_row)]))) == 128 + 128 + 3 * 8
  expect load_alone(:watching("e", :broken)) == 128
  expect load_alone(:frame(1, Changes.of_pairs([("e", :broken)]))) == 128 + 128
}

// A tool's bytes buy the most with 1,024 watches, and with rows of one number.
test "an outbox that isn't crowded has room for the largest frame and the largest reply" {
  var outbox = Outbox()
  for _ in 0..32_768 { outbox.push(:online) }
  expect not outbox.is_crowded()

  row_count = 65_536 / 3 / 1024 + 1
  report = Report.whole(:rows(List.filled(row_count, [0]), :all))
  outbox.push(:frame(1, Changes.of_pairs(List.filled_by(1024, n => ("c{n}", report)))))
  outbox.push(:watching("c", Report.whole(:rows(List.filled(1024, List.filled(62, 0)), :all))))
  expect outbox.is_crowded() and not outbox.has_overflowed
}
