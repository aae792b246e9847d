import ./message { Message }

fn told(known: Reading, reading: Reading) -> Text {
  Message.watching("e", Report.between(known, reading)).lines()
}

test "a collection is sent whole to a tool that has none of it" {
  expect told(:broken, :rows([[1, -2], none], :loop))
    == "rows e 2 loop\nrow e 0 1 -2\nrow e 1 broken\n"
  expect told(:broken, :rows([], :broken)) == "rows e 0 broken\n"
}

test "the rows line is sent only if the size or the ending changed" {
  known = Reading.rows([[1], [2]], :all)
  expect told(known, :rows([[1], [3]], :all)) == "row e 1 3\n"
  expect told(known, :rows([[1], [2]], :more)) == "rows e 2 more\n"
  expect told(known, :rows([[1]], :all)) == "rows e 1 all\n"
}

test "a broken row is sent when it's new or has just broken, and not while it stays so" {
  expect told(:rows([none, [2]], :all), :rows([none, none, none], :all))
    == "rows e 3 all\nrow e 1 broken\nrow e 2 broken\n"
}
