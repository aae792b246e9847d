// The state that all connections share. It's edited in place, where a panic would end the process.
must only panic explicitly

import ./capacity { Places }
import ./diff { Diff }
import ./machine { Event, Machine }
import ./memory { Snapshot, View }
import ./message { Message }
import ./outbox { Level, Outbox }
import ./pace { Pace }
import ./tool { Request, Tool }

pub type ToolId = Size

pub type Hub {
  places: Places,  // how many tools it may have
  has_emulator: Bool = false,
  machine: Machine,  // This may be partway through a frame, so tools must never be shown it.
  memory: Snapshot,  // as it stood at the end of the last frame
  tools: Map<ToolId, Tool> = Map(),
  next_id: ToolId = 0,
}
  // Every watch of every tool holds what a fresh walk of the last finished frame would find.
  claim every _, tool in @tools { tool.watchlist.is_current(@memory) }
  // There are never more tools than places.
  claim @tools.size <= @places
  // A new tool never takes another's place.
  claim every id, _ in @tools { id < @next_id }
  claim every method { @places == old @places }

pub fn Hub.new(places: Places) -> Hub {
  claim not result.has_emulator and result.tools.is_empty() and result.places == places
  claim every view: View, address: Int { result.memory.get(view, address) is none }

  Hub { places, machine: Machine(), memory: Snapshot.blank() }
}

// Returns false if another emulator is already publishing. A new one starts from power-on, which
// also drops any frame that the last one left unfinished.
pub fn Hub.attach_emulator(edit self) -> Bool {
  claim result == not old @has_emulator
  claim @memory == old @memory
  claim if result {
    @has_emulator and @machine.is_at_power_on() and @only_told_tools(old self, :online)
  } else {
    identical(self, old self)
  }

  if @has_emulator { return false }
  @machine = Machine()
  @set_status(true)
  true
}

pub fn Hub.detach_emulator(edit self) {
  claim @memory == old @memory
  claim not @has_emulator and @only_told_tools(old self, :offline)

  @set_status(false)
}

fn Hub.set_status(edit self, has_emulator: Bool) {
  claim @only_told_tools(old self, if has_emulator { :online } else { :offline })

  @has_emulator = has_emulator
  for _, edit tool in @tools { tool.tell_status(has_emulator) }
}

pub fn Hub.apply(edit self, event: Event) {
  // Nothing that a tool can see changes in the middle of a frame.
  claim identical(self, Hub { ..old self, machine: @machine })
  claim @machine.follows(old @machine, event)

  @machine.apply(event)
}

pub fn Hub.end_frame(edit self, number: Int) {
  claim every view: View, address: Int {
    @memory.get(view, address) == (old @machine).visible_at(view, address)
  }

  claim every id, before in old @tools {
    @tools.get(id) is some(tool) and tool.was_told_of_frame(before, number)
  }

  claim @tools.size == old @tools.size
  claim identical(self, Hub { ..old self, memory: @memory, tools: @tools })

  diff = Diff(@memory, @machine.snapshot())
  for _, edit tool in @tools { tool.end_frame(number, diff) }
  @memory = diff.after
}

// Returns none if there's no room for another tool.
pub fn Hub.add_tool(edit self) -> ToolId? {
  claim (result is not none) == (old @tools.size < @places)
  claim if result is some(id) {
    not (old @tools).has(id)
      and @only_tool_differs(old self, id)
      and @tools[id].has_just_joined(@has_emulator)
  } else {
    identical(self, old self)
  }

  if @tools.size >= @places { return none }
  var tool = Tool()
  tool.tell_status(@has_emulator)
  id = @next_id
  @next_id += 1
  @tools[id] = tool
  id
}

pub fn Hub.remove_tool(edit self, id: ToolId) {
  claim not @tools.has(id)
  claim @only_tool_differs(old self, id)

  @tools.swap_remove(id)
}

pub fn Hub.answer(edit self, id: ToolId, request: Request) {
  claim @tools[id].was_answered((old @tools)[id], request, @memory)
  claim @only_tool_differs(old self, id)

  tool_in(edit @tools, id).answer(request, @memory)
}

pub fn Hub.outbox_level(self, id: ToolId) -> Level {
  claim (result is not :empty)
    == (@tools[id].outbox.messages.size > 0 or @tools[id].outbox.has_overflowed)

  tool_in(@tools, id).outbox.level()
}

pub fn Hub.take_outbox(edit self, id: ToolId) -> Outbox {
  // Each message is handed over once, and so is the mark that says that some were left out.
  claim identical(result, (old @tools)[id].outbox)
  claim @tools[id].outbox.messages.is_empty() and not @tools[id].outbox.has_overflowed
  claim identical(@tools[id].watchlist, (old @tools)[id].watchlist)
  claim @only_tool_differs(old self, id)

  tool_in(edit @tools, id).take_outbox()
}

pub fn Hub.note_pace(edit self, id: ToolId, pace: Pace) {
  claim identical(@tools[id].watchlist, (old @tools)[id].watchlist)
  claim identical(@tools[id].outbox, (old @tools)[id].outbox)
  claim @only_tool_differs(old self, id)

  tool_in(edit @tools, id).pace = pace
}

pub fn Hub.is_ready_for_frame(self) -> Bool {
  not @tools.any((_, tool) => tool.pace.holds_frame_back(tool.outbox.level()))
}

fn tool_in(tools: Map<ToolId, Tool>, id: ToolId) -> edit Tool {
  tools.get(id) else panic("a tool is only removed once its connection has ended")
}

spec fn Hub.only_tool_differs(self, before: Hub, id: ToolId) -> Bool {
  @memory == before.memory
    and identical(@machine, before.machine)
    and @has_emulator == before.has_emulator
    and every other: ToolId {
      other == id or identical(@tools.get(other), before.tools.get(other))
    }
}

// The same tools have the same watches, and each has been given this message.
spec fn Hub.only_told_tools(self, before: Hub, message: Message) -> Bool {
  @tools.size == before.tools.size and every id, was in before.tools {
    @tools.get(id) is some(tool) and tool.was_only_told(was, message)
  }
}
