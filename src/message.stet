// What the hub sends to a tool.
import ./reading { Reading }
import ./watchlist { Changes, Refusal }

pub type Message =
  | online
  | offline
  | frame(number: Int, changes: Changes)
  | watching(name: Text, reading: Reading)
  | removed(name: Text)
  | refused(name: Text, reason: Refusal)

pub fn Message.lines(self) -> Text {
  match self {
    :online => "online\n"
    :offline => "offline\n"
    :frame(number, changes) => {
      lines = changes.keys().sorted().map(name => reading_line(name, changes[name]))
      "frame {number}\n{lines.join("")}end\n"
    }
    :watching(name, reading) => reading_line(name, reading)
    :removed(name) => "removed {name}\n"
    :refused(name, reason) => "error {reason.name} {name}\n"
  }
}

fn reading_line(name: Str, reading: Reading) -> Text {
  :value(items) = reading else return "broken {name}\n"
  var line = "value {name}"
  for item in items { line.add(" {item}") }
  line + "\n"
}
