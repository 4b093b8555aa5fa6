// Who may do what. Handlers look inside an exercise only through these functions.
part privacy

import error
import server/http { Request, Response, SignedIn }
import server/private_rows { Private }
import server/saved_state { Tx }
import ./exercise { Exercise }
import ./state { database, State }

// The least that a caller has to be. An instructor may do all that a trainee may.
pub type Role = trainee | instructor

// Someone who isn't in the exercise gets 404, as if it didn't exist.
fn open(state: State, person: Str, id: Str, role: Role) -> Exercise {
  claim if succeeds { result.instructor == person or result.trainees.has(person) }
  claim if succeeds and role is :instructor { result.instructor == person }
  claim if succeeds {
    state.exercise_at(id) is some(saved) and identical(saved, result)
  }

  claim if succeeds and state.is_valid() { result.is_sound() }
  claim if is_outside(person, state.exercise_at(id)) {
    fails refusal and identical(refusal, error.not_found())
  }

  // Nobody is refused who has the role.
  claim if state.exercise_at(id) is some(it) {
    if it.instructor == person or (role is :trainee and it.trainees.has(person)) { succeeds }
  }

  stored = error.found(state.exercises.get(id))
  exercise = error.found(stored.read(private_rows.read_as(stored.owner)))
  if not exercise.includes(person) { fail error.not_found() }
  if role is :instructor and exercise.instructor != person {
    fail error.forbidden("only the instructor may do that", code: "not_instructor")
  }

  exercise
}

pub fn exercise(state: State, caller: SignedIn<Text>, id: Str) -> Exercise {
  claim if succeeds { not is_outside(caller.id, result) }
  claim if succeeds {
    state.exercise_at(id) is some(saved) and identical(saved, result)
  }

  open(state, caller.id, id, :trainee)
}

// These two edit an exercise and save it, in one change. The role isn't a parameter, since the
// proof of the store's rules has to know it for each route.
pub fn as_instructor(
  request: Request,
  caller: SignedIn<Text>,
  id: Str,
  make_edit: fn(edit Exercise, Tx) -> Response fails error.Error,
) -> Response {
  database.write(
    request,
    caller,
    (state, tx) => change(edit state, edit tx, id, :instructor, make_edit),
  )
}

pub fn as_trainee(
  request: Request,
  caller: SignedIn<Text>,
  id: Str,
  make_edit: fn(edit Exercise, Tx) -> Response fails error.Error,
) -> Response {
  database.write(
    request,
    caller,
    (state, tx) => change(edit state, edit tx, id, :trainee, make_edit),
  )
}

fn change(
  edit state: State,
  edit tx: Tx,
  id: Str,
  role: Role,
  make_edit: fn(edit Exercise, Tx) -> Response fails error.Error,
) -> Response {
  var edited = open(state, tx.user_id, id, role)
  trainees_before = edited.trainees.keys()
  response = make_edit(edit edited, tx)

  // Otherwise someone who was dismissed could repeat an idempotency key to read an old reply.
  for trainee in trainees_before {
    if not edited.includes(trainee) { tx.withhold_stored_responses(trainee) }
  }

  state.save(id, edited)
  response
}

pub fn delete(edit state: State, edit tx: Tx, id: Str) {
  claim if succeeds { state.follows(old state, tx.user_id) }
  claim if (old state).is_valid() { state.is_valid() }

  withhold_replies(edit tx, open(state, tx.user_id, id, :instructor))
  state.exercises.remove(id)
}

// Otherwise its trainees could still read parts of a deleted exercise, by repeating a request.
fn withhold_replies(edit tx: Tx, deleted: Exercise) {
  for trainee in deleted.trainees { tx.withhold_stored_responses(trainee) }
}

// Deletes one exercise that a removed member ran, or takes them out of one. The library calls it as
// that member, in a change of its own each time, until it returns false.
pub fn remove_member(edit state: State, edit tx: Tx, _member_id: Str) -> Bool {
  claim if succeeds and (old state).is_valid() {
    state.is_valid() and state.follows(old state, old tx.user_id)
  }

  State { exercises: _ } = state  // A new table won't compile until it's listed here.
  [id, ..] = state.exercises.all_with_key(it => it.person, tx.user_id).keys() else return false
  var left = open(state, tx.user_id, id, :trainee)
  if left.instructor == tx.user_id {
    withhold_replies(edit tx, left)
    state.exercises.remove(id)
  } else {
    left.dismiss(tx.user_id)
    state.save(id, left)
  }

  true
}
