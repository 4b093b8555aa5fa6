// These tests break each rule in `State.rules` on purpose. The routes never do, so nothing else
// would notice if a rule were weakened or removed.
import ./exercise { AffectedClaims, with_offers }
import ./samples { valley }
import ./scenario { Fire }

fn drill(instructor: Str) -> Exercise {
  trainees = Set<Text>.of(["tom", "una"])
  Exercise { name: "Drill", instructor, scenario: valley(2), now: 360, trainees }
}

fn add_exercise(edit state: State, instructor: Str, id: Str) { state.save(id, drill(instructor)) }

// Returns whether the rules let `user_id` make this edit, when Ann has one exercise.
fn is_allowed(user_id: Str, make_edit: fn(edit State), saved: Exercise? = none) -> Bool {
  var before = State {}
  before.save("0", saved else drill("ann"))
  is_allowed_from(before, user_id, make_edit)
}

fn is_allowed_from(before: State, user_id: Str, make_edit: fn(edit State)) -> Bool {
  var after = copy before, tx = saved_state.fake_tx(user_id, Moment.epoch())
  make_edit(edit after)
  saved_state.run_rules(before, after, edit tx)
  tx.broken_rule is none
}

fn may_edit(user_id: Str, make_edit: fn(edit Exercise), saved: Exercise? = none) -> Bool {
  var exercise = saved else drill("ann")
  make_edit(edit exercise)
  is_allowed(user_id, state => state.save("0", exercise), saved)
}

test "only its instructor creates or deletes an exercise" {
  expect is_allowed("ann", state => state.exercises.remove("0"))
  expect not is_allowed("bo", state => state.exercises.remove("0"))
  expect not is_allowed("bo", state => add_exercise(edit state, "ann", "1"))
  expect not is_allowed("bo", state => add_exercise(edit state, "bo", "0"))
}

test "an instructor has at most 100 exercises" {
  var before = State {}
  count = each(99, 100)
  for i in 0..count { add_exercise(edit before, "ann", "{i}") }
  expect is_allowed_from(before, "ann", it => add_exercise(edit it, "ann", "new")) == (count < 100)
}

test "a change edits at most one exercise" {
  expect is_allowed("ann", state => add_exercise(edit state, "ann", "1"))
  expect not is_allowed(
    "ann",
    state => for id in ["1", "2"] { add_exercise(edit state, "ann", id) },
  )
}

test "a trainee may leave, but not change the scenario, the clock or the class" {
  expect may_edit("ann", exercise => exercise.now = 400)
  expect may_edit("tom", exercise => exercise.dismiss("tom"))
  expect not may_edit("ann", exercise => exercise.instructor = "tom")
  expect not may_edit("tom", exercise => exercise.now = 400)
  expect not may_edit("tom", exercise => exercise.scenario.reserve_minutes = 0)
  expect not may_edit("tom", exercise => exercise.dismiss("una"))
  expect not may_edit("tom", exercise => exercise.trainees.add("bo"))
  expect not may_edit("bo", exercise => exercise.trainees.add("bo"))
}

test "not even the instructor can save a plan that isn't safe" {
  expect may_edit("ann", exercise => exercise = with_offers(exercise))
  expect not may_edit("ann", exercise => {
    exercise = with_offers(exercise)
    exercise.scenario.reserve_minutes += 10
  })
}

test "an aircraft's later flight can't be claimed without its earlier one" {
  planned = with_offers(drill("ann"))
  later = planned.assignments.find_last_where(it => it.flight.aircraft == 0) else panic("it flies")
  expect may_edit("tom", it => it.assignments[0].pilot = "tom", planned)
  expect not may_edit("tom", it => it.assignments[later].pilot = "tom", planned)
}

test "a trainee changes only their own claims, and has one aircraft at a time" {
  var flying = with_offers(drill("ann"))
  flying.claim_for("tom", 1)
  expect may_edit("tom", it => it.assignments[0].pilot = none, flying)
  expect may_edit("una", it => it.assignments[1].pilot = "una", flying)
  expect not may_edit("una", it => it.assignments[0].pilot = each(none, some("una")), flying)
  expect not may_edit("tom", it => it.assignments[1].pilot = each("tom", "una"), flying)
  expect not may_edit("tom", it => it.assignments[0].flight.takes_off -= 1, flying)
  expect not may_edit("tom", it => _ = it.assignments.pop(), flying)

  toms_next =
    flying.assignments.find_last_where(it => it.flight.aircraft == 0) else panic("it flies")
  expect not may_edit("una", it => it.assignments[toms_next].pilot = "una", flying)
}

// Tom has both of the first aircraft's next flights. He dropped at 600, reported it, and will fill
// at 604.
fn under_way() -> Exercise {
  var exercise = with_offers(drill("ann"))
  for offer in exercise.assignments.filter(it => it.flight.aircraft == 0)[..2] {
    exercise.claim_for("tom", offer.number)
  }

  exercise.advance_to(602)
  exercise.report_drop("tom", 1, 1)
  exercise
}

test "without a closure, not even the instructor changes a claimed timetable or the past" {
  saved = under_way()
  expect saved.assignments[..2].all(it => it.pilot == "tom")
  expect may_edit("ann", it => it.assignments[1].pilot = none, saved)
  expect not may_edit("ann", it => it.assignments[each(0, 1)].flight.takes_off -= 1, saved)
  expect not may_edit("ann", it => it.assignments[each(0, 1)].flight.stops.truncate(4), saved)
  expect not may_edit("ann", it => it.assignments[each(0, 1)].number = 999, saved)
  expect not may_edit("ann", it => it.assignments[0].reported = [], saved)
  expect not may_edit("ann", it => it.now -= 1, saved)
  expect not may_edit("ann", it => for edit one in it.assignments { one.pilot = none }, saved)
}

test "a closure leaves what was flown as it was, and puts off no landing" {
  saved = under_way()
  var closed = copy saved
  expect closed.close_source(0)
    == AffectedClaims { diverted: [1], withdrawn: [saved.assignments[1].number] }
  expect is_allowed("ann", state => state.save("0", closed), saved)

  // Each of these is safe to fly, so only the rule on history refuses it.
  edit flight = closed.assignments[0].flight
  match each(0..4) {
    0 => flight.takes_off -= 1
    1 => flight.stops = []
    2 => flight.lands = saved.assignments[0].flight.lands + 1
    else => closed.assignments = []
  }

  if closed.assignments.size > 0 { closed.scenario.aircraft[0].endurance_minutes += 10 }
  expect is_sound(closed) and not is_allowed("ann", state => state.save("0", closed), saved)
}

test "a redirect goes to a burning fire, and leaves each past drop on its own" {
  var saved = under_way()
  saved.scenario.fires.push(Fire { ..saved.scenario.fires[0], name: "Next door" })
  var sent = copy saved
  sent.redirect(1, 1)
  expect is_allowed("ann", state => state.save("0", sent), saved)
  expect not is_allowed("tom", state => state.save("0", sent), saved)

  // Each of these is safe to fly, so only the rule on history refuses it.
  match each(0..4) {
    0 => sent.assignments[0].flight.stops[1].task = :drop(1)
    1 => sent.assignments[0].flight.fire = 0
    2 => sent.assignments[1].flight.fire = 1
    else => sent.scenario.fires[1].starts = 603
  }

  expect is_sound(sent) and not is_allowed("ann", state => state.save("0", sent), saved)
}

test "flights are sent home only in the change that puts their fire out" {
  saved = under_way()
  var out = copy saved
  expect out.put_out(0)
    == AffectedClaims { diverted: [1], withdrawn: [saved.assignments[1].number] }
  expect is_allowed("ann", state => state.save("0", out), saved)

  out.scenario.fires[0].ends += 1
  expect is_sound(out) and not is_allowed("ann", state => state.save("0", out), saved)
}
