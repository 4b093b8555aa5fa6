// These tests break each rule in `State.rules` on purpose. The routes never do, so nothing else
// would notice if a rule were weakened or removed.
import ./samples { valley }

fn drill(instructor: Str) -> Exercise {
  trainees = Set<Text>.of(["tom", "una"])
  Exercise { name: "Drill", instructor, scenario: valley(2), now: 360, trainees }
}

fn add_exercise(edit state: State, instructor: Str, id: Str) { state.save(id, drill(instructor)) }

// Returns whether the rules let `user_id` make this edit, when Ann has one exercise.
fn is_allowed(user_id: Str, make_edit: fn(edit State), saved: Exercise? = none) -> Bool {
  var before = State {}
  before.save("0", saved else drill("ann"))
  var after = copy before, tx = saved_state.fake_tx(user_id, Moment.epoch())
  make_edit(edit after)
  saved_state.run_rules(before, after, edit tx)
  tx.broken_rule is none
}

fn may_edit(user_id: Str, make_edit: fn(edit Exercise), saved: Exercise? = none) -> Bool {
  var exercise = saved else drill("ann")
  make_edit(edit exercise)
  is_allowed(user_id, state => state.save("0", exercise), saved)
}

test "only its instructor creates or deletes an exercise" {
  expect is_allowed("ann", state => state.exercises.remove("0"))
  expect not is_allowed("bo", state => state.exercises.remove("0"))
  expect not is_allowed("bo", state => add_exercise(edit state, "ann", "1"))
  expect not is_allowed("bo", state => add_exercise(edit state, "bo", "0"))
}

test "an instructor has at most 100 exercises" {
  expect is_allowed("ann", state => for i in 1..100 { add_exercise(edit state, "ann", "{i}") })
  expect not is_allowed("ann", state => for i in 1..101 { add_exercise(edit state, "ann", "{i}") })
}

test "a trainee may leave, but not change the scenario, the clock or the class" {
  expect may_edit("ann", exercise => exercise.now = 400)
  expect may_edit("tom", exercise => exercise.dismiss("tom"))
  expect not may_edit("ann", exercise => exercise.instructor = "tom")
  expect not may_edit("tom", exercise => exercise.now = 400)
  expect not may_edit("tom", exercise => exercise.scenario.reserve_minutes = 0)
  expect not may_edit("tom", exercise => exercise.dismiss("una"))
  expect not may_edit("tom", exercise => exercise.trainees.add("bo"))
  expect not may_edit("bo", exercise => exercise.trainees.add("bo"))
}

test "not even the instructor can save a plan that isn't safe" {
  expect may_edit("ann", exercise => exercise.edit_scenario(_ => {}) catch _ {})
  expect not may_edit("ann", exercise => {
    exercise.edit_scenario(_ => {}) catch _ {}
    exercise.scenario.reserve_minutes += 10
  })
}

test "an aircraft's later flight can't be claimed without its earlier one" {
  var planned = drill("ann")
  planned.edit_scenario(_ => {})
  later = planned.assignments.find_last_where(it => it.flight.aircraft == 0) else panic("it flies")
  expect may_edit("tom", it => it.assignments[0].pilot = "tom", planned)
  expect not may_edit("tom", it => it.assignments[later].pilot = "tom", planned)
}

test "a trainee changes only their own claims, and has one aircraft at a time" {
  var flying = drill("ann")
  flying.edit_scenario(_ => {})
  flying.claim_for("tom", 1)
  expect may_edit("tom", it => it.assignments[0].pilot = none, flying)
  expect may_edit("una", it => it.assignments[1].pilot = "una", flying)
  expect not may_edit("una", it => it.assignments[0].pilot = each(none, some("una")), flying)
  expect not may_edit("tom", it => it.assignments[1].pilot = each("tom", "una"), flying)
  expect not may_edit("tom", it => it.assignments[0].flight.takes_off -= 1, flying)
  expect not may_edit("tom", it => _ = it.assignments.pop(), flying)

  toms_next =
    flying.assignments.find_last_where(it => it.flight.aircraft == 0) else panic("it flies")
  expect not may_edit("una", it => it.assignments[toms_next].pilot = "una", flying)
}
