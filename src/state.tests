// Each test breaks a rule in `State.rules` on purpose, so that it's noticed if the rule is
// weakened.

fn is_allowed(before: State, change: fn(edit State)) -> Bool {
  var after = copy before, tx = saved_state.fake_tx("", Moment.epoch())
  change(edit after)
  saved_state.run_rules(before, after, edit tx)
  tx.broken_rule is none
}

test "a device is retired, and never removed" {
  var state = State {}
  state.devices.insert("a", Device { connection: "east", retention: 60 })
  expect is_allowed(state, it => it.devices.put("a", Device { connection: none, retention: 60 }))
  expect not is_allowed(state, it => it.devices.remove("a"))
}
