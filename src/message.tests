test "a frame lists its changes in the order of their names" {
  changes = Changes.of_pairs([("speed", :value([-3, 4])), ("boss", :broken)])
  expect Message.frame(7, changes).lines() == "frame 7\nbroken boss\nvalue speed -3 4\nend\n"
}

test "a watch that's over a limit is refused in README.md's words" {
  expect Message.refused("hp", :too_many_watches).lines() == "error too_many_watches hp\n"
  expect Message.refused("hp", :too_many_bytes).lines() == "error too_many_bytes hp\n"
}
