// What the hub sends to a tool.
import ./report { Heading, Report, RowLine }
import ./watchlist { Changes, Refusal }

pub type Message =
  | online
  | offline
  | frame(number: Int, changes: Changes)
  | watching(name: Text, report: Report)
  | removed(name: Text)
  | refused(name: Text, reason: Refusal)

pub fn Message.lines(self) -> Text {
  match self {
    :online => "online\n"
    :offline => "offline\n"
    :frame(number, changes) => {
      lines = changes.keys().sorted().map(name => report_lines(name, changes[name]))
      "frame {number}\n{lines.join("")}end\n"
    }
    :watching(name, report) => report_lines(name, report)
    :removed(name) => "removed {name}\n"
    :refused(name, reason) => "error {reason.name} {name}\n"
  }
}

fn report_lines(name: Str, report: Report) -> Text {
  match report {
    :value(items) => line_of_numbers("value {name}", items)
    :rows(heading, lines) => collection_lines(name, heading, lines)
    :broken => "broken {name}\n"
  }
}

fn collection_lines(name: Str, heading: Heading?, lines: [RowLine]) -> Text {
  var text = ""
  if heading is some(Heading { size, ending }) { text.add("rows {name} {size} {ending.name}\n") }

  for line in lines {
    text.add(match line.row {
      some(numbers) => line_of_numbers("row {name} {line.number}", numbers)
      none => "row {name} {line.number} broken\n"
    })
  }

  text
}

fn line_of_numbers(take start: Text, numbers: [Int]) -> Text {
  for number in numbers { start.add(" {number}") }
  start + "\n"
}
