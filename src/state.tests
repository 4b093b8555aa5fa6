// These tests break each rule in `State.rules` on purpose. The routes never do, so nothing else
// would notice if a rule were weakened or removed.
import ./scenario { Scenario }

fn add_exercise(edit state: State, instructor: Str, id: Str) {
  scenario = Scenario { sunrise: 360, sunset: 1_260, reserve_minutes: 30 }
  exercise = Exercise { name: "Drill", instructor, scenario, now: 360 }
  state.exercises.put(id, Private(instructor, exercise))
}

// Returns whether the rules let `user_id` make this edit, when Ann has one exercise.
fn is_allowed(user_id: Str, make_edit: fn(edit State)) -> Bool {
  var before = State {}
  add_exercise(edit before, "ann", "0")
  var after = copy before, tx = saved_state.fake_tx(user_id, Moment.epoch())
  make_edit(edit after)
  saved_state.run_rules(before, after, edit tx)
  tx.broken_rule is none
}

test "only its instructor creates or deletes an exercise" {
  expect is_allowed("ann", state => state.exercises.remove("0"))
  expect not is_allowed("bo", state => state.exercises.remove("0"))
  expect not is_allowed("bo", state => add_exercise(edit state, "ann", "1"))
  expect not is_allowed("bo", state => add_exercise(edit state, "bo", "0"))
}

test "an instructor has at most 100 exercises" {
  expect is_allowed("ann", state => for i in 1..100 { add_exercise(edit state, "ann", "{i}") })
  expect not is_allowed("ann", state => for i in 1..101 { add_exercise(edit state, "ann", "{i}") })
}

test "a removed member's exercises are deleted, and nobody else's are" {
  var state = State {}, tx = saved_state.fake_tx("ann", Moment.epoch())
  for name in ["ann", "bo"] { add_exercise(edit state, name, name) }
  state.remove_member(edit tx, "ann")
  expect state.exercises.all().keys() == ["bo"]
}
