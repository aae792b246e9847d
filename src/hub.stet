// The state that all connections share. It's edited in place, where a panic would end the process.
must only panic explicitly

import ./diff { Diff }
import ./machine { Event, Machine }
import ./memory { Address, Snapshot }
import ./outbox { Outbox }
import ./tool { Request, Tool }

const max_tools = 64

pub type ToolId = Size

pub type Hub {
  has_emulator: Bool = false,
  machine: Machine,  // This may be partway through a frame, so tools must never be shown it.
  memory: Snapshot,  // as it stood at the end of the last frame
  tools: Map<ToolId, Tool> = Map(),
  next_id: ToolId = 0,
}
  // Every watch of every tool holds what a fresh walk of the last finished frame would find.
  claim every _, tool in @tools { tool.watchlist.is_current(@memory) }
  // A new tool never takes another's place.
  claim every id, _ in @tools { id < @next_id }

pub fn Hub.new() -> Hub { Hub { machine: Machine(), memory: Snapshot.blank() } }

// Returns false if another emulator is already publishing. A new one starts from power-on, which
// also drops any frame that the last one left unfinished.
pub fn Hub.attach_emulator(edit self) -> Bool {
  claim @memory == old @memory

  if @has_emulator { return false }
  @machine = Machine()
  @set_status(true)
  true
}

pub fn Hub.detach_emulator(edit self) {
  claim @memory == old @memory

  @set_status(false)
}

fn Hub.set_status(edit self, has_emulator: Bool) {
  @has_emulator = has_emulator
  for _, edit tool in @tools { tool.tell_status(has_emulator) }
}

pub fn Hub.apply(edit self, event: Event) {
  // Nothing that a tool can see changes in the middle of a frame.
  claim identical(self, Hub { ..old self, machine: @machine })
  claim @machine.follows(old @machine, event)

  @machine.apply(event)
}

pub fn Hub.end_frame(edit self, number: Int) {
  claim every address: Int { @memory.get(address) == (old @machine).visible_at(address) }
  claim every id, before in old @tools {
    @tools.get(id) is some(tool) and tool.was_told_of_frame(before, number)
  }

  diff = Diff(@memory, @machine.snapshot())
  for _, edit tool in @tools { tool.end_frame(number, diff) }
  @memory = diff.after
}

// Returns none if there's no room for another tool.
pub fn Hub.add_tool(edit self) -> ToolId? {
  claim if result is some(id) {
    not (old @tools).has(id) and @only_tool_differs(old self, id)
  }

  if @tools.size >= max_tools { return none }
  var tool = Tool()
  tool.tell_status(@has_emulator)
  id = @next_id
  @next_id += 1
  @tools[id] = tool
  id
}

pub fn Hub.remove_tool(edit self, id: ToolId) {
  claim @only_tool_differs(old self, id)

  @tools.swap_remove(id)
}

pub fn Hub.answer(edit self, id: ToolId, request: Request) {
  claim @tools[id].was_answered((old @tools)[id], request, @memory)
  claim @only_tool_differs(old self, id)

  tool_in(edit @tools, id).answer(request, @memory)
}

pub fn Hub.has_output(self, id: ToolId) -> Bool { not tool_in(@tools, id).outbox.is_empty() }

pub fn Hub.take_outbox(edit self, id: ToolId) -> Outbox {
  claim @only_tool_differs(old self, id)

  tool_in(edit @tools, id).take_outbox()
}

fn tool_in(tools: Map<ToolId, Tool>, id: ToolId) -> edit Tool {
  tools.get(id) else panic("a tool is only removed once its connection has ended")
}

spec fn Hub.only_tool_differs(self, before: Hub, id: ToolId) -> Bool {
  @memory == before.memory and identical(@machine, before.machine) and every other: ToolId {
    other == id or identical(@tools.get(other), before.tools.get(other))
  }
}
