import ./gap { all_time }
import ./span { Length, Second, end_of_time }
import ./tree { Connection }

fn network() -> Tree {
  Tree.of([
    Connection { id: "core" },
    Connection { id: "east", parent: "core" },
    Connection { id: "west", parent: "core" },
    Connection { id: "site", parent: "east" },
  ])
}

fn sender(connection: Str, silence: Span) -> Sender {
  Sender {
    connection: network().position(connection) else panic("it's listed"),
    silences: [silence],
  }
}

// A device whose files from `start` to `end` are missing, and whose others all came.
fn silent(connection: Str, start: Second, end: Second, period: Length = 15) -> Evidence {
  span = Span { start, end }
  Evidence {
    sender: sender(connection, span),
    failed: [Run { span, file_length: period }],
    awaited: [],
  }
}

// A device whose files came up to `since`, and whose next isn't missing yet.
fn heard(connection: Str, since: Second = 600) -> Evidence {
  span = Span { start: since, end: end_of_time }
  Evidence {
    sender: sender(connection, span),
    failed: [],
    awaited: [Run { span, file_length: 15 }],
  }
}

fn blamed(devices: [Evidence], cleared: [Text] = []) -> List<Text> {
  tree = network()
  uncleared =
    tree.nodes.map(node => if cleared.has(node.id) { [] } else { List.filled(1, all_time.span) })
  find_incidents(tree, devices, uncleared).map(incident => {
    suspect = match incident.suspect {
      :connection(at) => "{tree.nodes[at].id}"
      :device(at) => "device {at}"
      :work(_) => panic("no work is given")
    }

    "{suspect} {incident.span.start}-{incident.span.end}"
  })
}

test "the highest connection with no uploads is blamed" {
  expect blamed([silent("site", 0, 30), silent("site", 0, 30), heard("west")]) == ["east 0-30"]
  expect blamed([silent("site", 0, 30), silent("west", 0, 30)]) == ["core 0-30"]
}

test "one upload clears every connection above it" {
  expect blamed([silent("site", 0, 30), silent("site", 0, 30), heard("east")]) == ["site 0-30"]
  expect blamed([silent("site", 0, 30), silent("site", 0, 30), heard("site")])
    == ["device 0 0-30", "device 1 0-30"]
}

test "a lone silence is the device's own" {
  expect blamed([silent("site", 0, 30)]) == ["device 0 0-30"]
  expect blamed([silent("site", 0, 30), silent("site", 30, 60)])
    == ["device 0 0-30", "device 1 30-60"]
}

test "a wider outage takes over the middle of a narrower one" {
  expect blamed([silent("site", 0, 90), silent("site", 0, 90), silent("west", 30, 60)])
    == ["core 30-60", "east 0-90"]
}

test "a short file clears a connection for the longer period around it" {
  expect blamed([silent("site", 0, 120, period: 60), silent("site", 30, 120), heard("west")])
    == ["east 30-120", "device 0 0-60"]
}

test "blame doesn't climb past a branch whose files aren't due yet" {
  outage = [silent("site", 0, 30), silent("site", 0, 30)]
  expect blamed(outage + [heard("west", since: 0)]) == ["east 0-30"]
  expect blamed(outage + [heard("site", since: 0)]) == ["site 0-30"]
  expect blamed(outage + [silent("west", 0, 30), heard("west", since: 0)]) == ["core 0-30"]
}

test "a connection that was cleared elsewhere in the tree doesn't clear its new parent" {
  outage = [silent("site", 0, 30), silent("site", 0, 30), heard("west")]
  expect blamed(outage, cleared: ["site"]) == ["east 0-30"]
  expect blamed(outage, cleared: ["east"]) == ["site 0-30"]
}
