import runtime
import tasks
import ./collection { Collection }
import ./machine { Machine }
import ./memory { Snapshot }
import ./parse
import ./query { Query }

// The memory after an emulator has sent these lines, starting from power-on.
pub fn memory_after(lines: [Str]) -> Snapshot {
  var machine = Machine()
  for line in lines {
    some(:event(event)) = parse.emulator_line(line) else panic("not an event")
    machine.apply(event)
  }

  machine.snapshot()
}

pub fn query_of(shape: Str, chain: Str) -> Query {
  Query {
    chain: parse.chain(chain) else panic("not a chain"),
    shape: parse.shape(shape) else panic("not a shape"),
  }
}

// The collection that these words describe, after `collect NAME`.
pub fn collect(text: Str) -> Collection { parse.collection_of(text.words().list()) }

// The memory that's in use for what `make` returns.
pub fn bytes_held<T: Owned, E: Copy>(make: concurrent fn() -> T fails E) -> Int {
  tasks.isolated(limits: tasks.Limits { memory: 1 << 30 }, () => {
    before = runtime.read(:memory_left) else panic("there's no limit")
    kept = [make()]
    after = runtime.read(:memory_left) else panic("there's no limit")
    expect kept.size == 1  // This keeps it alive until now.
    before - after
  })
}
