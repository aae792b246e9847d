test "a frame lists its changes in the order of their names" {
  changes = Changes.of_pairs([("speed", :value([-3, 4])), ("boss", :broken)])
  expect Message.frame(7, changes).lines() == "frame 7\nbroken boss\nvalue speed -3 4\nend\n"
}
