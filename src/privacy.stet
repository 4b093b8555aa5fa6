// Proves that what an exercise holds makes no difference to someone who isn't in it. Routes look
// inside one only through `open`, as the claim in main.stet makes sure. Nothing calls this code.
part of access

type Outcome = opened(Exercise) | refused(error.Error)

fn outcome_of(state: State, person: Str, id: Str, role: Role) -> Outcome {
  :opened(open(state, person, id, role) catch refusal { return :refused(refusal) })
}

// This doesn't call `includes`, or a mistake there would change the rule along with the code.
spec fn is_outside(person: Str, exercise: Exercise?) -> Bool {
  exercise is not some(it) or (it.instructor != person and not it.trainees.has(person))
}

// Whichever exercise a person asks for, they get the same answer or the same refusal after one that
// they aren't in is created, changed or deleted.
pub fn outsider_learns_nothing(
  edit state: State,
  person: Str,
  asked_id: Str,
  role: Role,
  hidden_id: Str,
  other: Exercise?,
) -> ProofOnly<Bool> fails nothing {
  claim result

  spec is_hidden = is_outside(person, state.exercise_at(hidden_id)) and is_outside(person, other)
  before = outcome_of(state, person, asked_id, role)
  if other is some(exercise) {
    state.save(hidden_id, exercise)
  } else {
    state.exercises.remove(hidden_id)
  }

  after = outcome_of(state, person, asked_id, role)
  proof_only(not is_hidden or identical(before, after))
}
