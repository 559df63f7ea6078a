import ./span_lists { spans }
import ./tree { Connection }

test "a connection is quiet only while every device below it is" {
  tree = Tree.of([
    Connection { id: "core" },
    Connection { id: "east", parent: "core" },
    Connection { id: "spare", parent: "core" },
    Connection { id: "site", parent: "east" },
  ])

  quiet = quiet_spans(tree, [
    Sender { connection: 3, silences: spans([(0, 10), (20, 30)]) },
    Sender { connection: 3, silences: spans([(5, 40)]) },
    Sender { connection: 0, silences: spans([(25, 40)]) },
  ])

  expect quiet[0] == spans([(25, 30)])
  expect quiet[1] == spans([(5, 10), (20, 30)]) and quiet[3] == quiet[1]
  expect quiet[2] == spans([(0, end_of_time)])
}
