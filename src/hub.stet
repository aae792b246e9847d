// The state that all connections share. It's edited in place, where a panic would end the process.
must not panic

pub type Hub { has_emulator: Bool = false }

pub fn Hub.new() -> Hub { Hub {} }

// Returns false if another emulator is already publishing.
pub fn Hub.attach_emulator(edit self) -> Bool { not replace(edit @has_emulator, true) }

pub fn Hub.detach_emulator(edit self) { @has_emulator = false }
