// Each test breaks a rule in `State.rules` on purpose, so that it's noticed if the rule is
// weakened.

fn is_allowed(before: State, after: State) -> Bool {
  var tx = saved_state.fake_tx("", Moment.epoch())
  saved_state.run_rules(before, after, edit tx)
  tx.broken_rule is none
}

test "the table can't be resized or removed" {
  var before = State {}
  before.set_up(8, HashKey.random())
  expect is_allowed(State {}, before)

  var after = copy before
  after.apply(:add("a", 1), Moment.epoch())
  expect is_allowed(before, after)
  after.hop_table.put(only_row, HopTable.new(9))
  expect not is_allowed(before, after)
  after.hop_table.remove(only_row)
  expect not is_allowed(before, after)
}

test "the hash key can't be replaced or removed" {
  var before = State {}
  before.set_up(8, HashKey.random())

  var after = copy before
  after.hash_key.put(only_row, HashKey.random())
  expect not is_allowed(before, after)
  after.hash_key.remove(only_row)
  expect not is_allowed(before, after)
}

test "the table can't change without a record" {
  var before = State {}
  before.set_up(8, HashKey.random())

  var after = copy before
  after.hop_table.put(only_row, before.current_table().after(:add("a", 1)))
  expect not is_allowed(before, after)
}

// Earlier releases saved no `carried`, and carried no connection past a change that moved nothing.
test "a record from an earlier release carries connections through its own change alone" {
  var state = State {}
  state.set_up(4, HashKey.random())
  state.apply(:batch([:add("a", 1), :add("spare", 1), :drain("spare")]), Moment.epoch())
  state.apply(:add("b", 1), Moment.epoch())
  expect state.last_change()?.carried is none and state.open_table() != state.current_table()

  state.apply(:set_weight("spare", 2), Moment.epoch())
  expect state.change_record.update(only_row, record => { record.carried = none })
  expect state.open_table() == state.current_table()
  state.apply(:remove("spare"), Moment.epoch())
  expect state.open_table() == state.current_table()
}
