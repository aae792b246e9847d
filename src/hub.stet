// The state that all connections share. It's edited in place, where a panic would end the process.
must not panic

import ./machine { Event, Machine }
import ./memory { Snapshot }

pub type Hub {
  has_emulator: Bool = false,
  machine: Machine,  // This may be partway through a frame, so tools must never be shown it.
  memory: Snapshot,  // as it stood at the end of the last frame
}

pub fn Hub.new() -> Hub { Hub { machine: Machine(), memory: Snapshot.blank() } }

// Returns false if another emulator is already publishing. A new one starts from power-on, which
// also drops any frame that the last one left unfinished.
pub fn Hub.attach_emulator(edit self) -> Bool {
  if @has_emulator { return false }
  @has_emulator = true
  @machine = Machine()
  true
}

pub fn Hub.detach_emulator(edit self) { @has_emulator = false }

pub fn Hub.apply(edit self, event: Event) {
  // Nothing that a tool can see changes in the middle of a frame.
  claim identical(self, Hub { ..old self, machine: @machine })

  @machine.apply(event)
}

pub fn Hub.end_frame(edit self) { @memory = @machine.snapshot() }
