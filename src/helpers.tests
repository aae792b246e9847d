import ./collection { Collection }
import ./machine { Machine }
import ./memory { Snapshot }
import ./parse
import ./query { Query }

// The memory after an emulator has sent these lines, starting from power-on.
pub fn memory_after(lines: [Str]) -> Snapshot {
  var machine = Machine()
  for line in lines {
    some(:event(event)) = parse.emulator_line(line) else panic("not an event")
    machine.apply(event)
  }

  machine.snapshot()
}

pub fn query_of(shape: Str, chain: Str) -> Query {
  Query {
    chain: parse.chain(chain) else panic("not a chain"),
    shape: parse.shape(shape) else panic("not a shape"),
  }
}

// The collection that these words describe, after `collect NAME`.
pub fn collect(text: Str) -> Collection { parse.collection_of(text.words().list()) }
