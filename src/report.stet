// What a tool is told of a reading. A value is sent whole, and a collection only where it differs.
must not panic

import ./reading { Ending, Reading, Row }

pub type Report = value(List<Int>) | rows(heading: Heading?, lines: List<RowLine>) | broken

pub data Heading { size: Int, ending: Ending }
pub data RowLine { number: Int, row: Row }

// For a tool that knows nothing yet, which is as much as it knows of a broken watch.
pub fn Report.whole(reading: Reading) -> Report { Report.between(:broken, reading) }

// For a tool that already has `known`.
pub fn Report.between(known: Reading, reading: Reading) -> Report {
  claim result.leads(known, reading)

  match reading {
    :value(items) => :value(items)
    :rows(rows, _) => {
      heading = heading_of(reading)
      :rows(if heading == heading_of(known) { none } else { heading }, changed_rows(known, rows))
    }
    :broken => :broken
  }
}

fn heading_of(reading: Reading) -> Heading? {
  :rows(rows, ending) = reading else return none
  Heading { size: rows.size, ending }
}

fn changed_rows(known: Reading, rows: [Row]) -> List<RowLine> {
  claim are_lines_for(result, known, rows)

  var lines = List<RowLine>()
  for number, row in rows {
    is_known = known is :rows(had, _) and number < had.size and had[number] == row
    if not is_known { lines.push(RowLine { number, row }) }
  }

  lines.shrink_to_fit()  // An outbox doesn't count spare room.
  lines
}

// This report takes a tool from `known` to `reading`. It checks the code above, so it mustn't call
// that.
pub spec fn Report.leads(self, known: Reading, reading: Reading) -> Bool {
  opaque

  match self {
    :value(items) => reading == :value(items)
    :rows(heading, lines) => {
      reading is :rows(rows, ending)
        and is_heading_for(heading, known, rows.size, ending)
        and are_lines_for(lines, known, rows)
    }
    :broken => reading is :broken
  }
}

spec fn is_heading_for(heading: Heading?, known: Reading, size: Int, ending: Ending) -> Bool {
  if known is :rows(had, had_ending) and had.size == size and had_ending == ending {
    heading is none
  } else {
    heading is some(given) and given.size == size and given.ending == ending
  }
}

// The lines are in numerical order, each is true and new, and no row that's new is left out.
spec fn are_lines_for(lines: [RowLine], known: Reading, rows: [Row]) -> Bool {
  every at, line in lines {
    every earlier in 0..at { lines[earlier].number < line.number }
  }
    and every line in lines {
      0 <= line.number < rows.size
        and line.row == rows[line.number]
        and not has_row(known, line.number, line.row)
    }
    and every number, row in rows {
      has_row(known, number, row) or any line in lines { line.number == number }
    }
}

spec fn has_row(reading: Reading, number: Int, row: Row) -> Bool {
  reading is :rows(rows, _) and 0 <= number < rows.size and rows[number] == row
}

// A tool that applies each line has exactly the new rows, and no line told it what it had.
pub proof fn applied_lines_give_the_rows(
  known: Reading,
  rows: List<Row>,
  ending: Ending,
  heading: Heading?,
  lines: List<RowLine>,
) {
  require Report.rows(heading, lines).leads(known, :rows(rows, ending))
  claim (heading else heading_of(known)) == Heading { size: rows.size, ending }
  claim every number, row in rows { has_row_after(known, lines, number, row) }

  claim heading is none or heading != heading_of(known)
  claim every at, line in lines { not has_row_after(known, lines[..at], line.number, line.row) }
}

// Whether a tool that knew `known` has this row, once it has applied these lines in turn.
spec fn has_row_after(known: Reading, lines: [RowLine], number: Int, row: Row) -> Bool {
  claim if every line in lines { line.number != number } { result == has_row(known, number, row) }
  claim if every line in lines { line.number != number or line.row == row }
      and any line in lines { line.number == number } {
    result
  }

  last = lines.last() else return has_row(known, number, row)
  if last.number == number { return last.row == row }
  has_row_after(known, lines[..lines.size - 1], number, row)
}
