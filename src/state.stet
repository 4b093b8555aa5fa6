// The stored data, and the rules that every change to it has to pass.
import server/private_rows { Private }
import server/saved_state { Tx }
import server/store
import ./exercise { Exercise }
import ./history
import ./safety

pub data ExerciseIndexes { instructor: store.Index<Text>, person: store.Index<Text> }

pub ExerciseIndexes is store.Indexes<Text, Private<Exercise>> {
  fn add_keys(edit self, _id: Text, stored: Private<Exercise>) {
    exercise = stored.read_for_index(@person)
    @instructor.add(exercise.instructor)
    @person.add(exercise.instructor)
    for trainee in exercise.trainees { @person.add(trainee) }
  }
}

// A whole exercise is one row, since a plan ties all of its parts together. The row's owner is the
// instructor, and handlers look inside it only through access.stet.
pub type State {
  pub exercises: store.Table<Text, Private<Exercise>, store.InMemory, ExerciseIndexes> =
    store.Table(),
}

pub State is store.Tables

// What's saved under this id. Only proofs can look inside a row this way.
pub spec fn State.exercise_at(self, id: Str) -> Exercise? {
  stored = @exercises.row(id) else return none
  stored.read(private_rows.read_as(stored.owner))
}

pub spec fn State.is_valid(self) -> Bool {
  every id: Text {
    if @exercise_at(id) is some(exercise) { exercise.is_sound() }
  }
}

// Each exercise that differs from what it was has changed in a way that this person may change it.
pub spec fn State.follows(self, before: State, person: Str) -> Bool {
  opaque
  every id: Text {
    identical(@exercises.row(id), before.exercises.row(id))
      or is_next(person, before.exercise_at(id), @exercise_at(id))
  }
}

pub spec fn is_next(person: Str, was: Exercise?, now: Exercise?) -> Bool {
  may_change(person, was, now)
    and (was is not some(earlier) or now is not some(later) or history.is_kept(earlier, later))
}

pub proof fn new_state_is_valid() { claim State {}.is_valid() }

pub const database = saved_state.Database<State>.new()

pub fn State.add(edit self, id: Str, take exercise: Exercise) {
  claim if (old self).is_valid() and (old exercise).is_sound() { @is_valid() }
  claim @follows(old self, old exercise.instructor)

  instructor = copy exercise.instructor
  @exercises.insert(id, Private(instructor, exercise))
}

pub fn State.save(edit self, id: Str, take exercise: Exercise) {
  claim @exercises.differs_only_at(old @exercises, id)
  claim @exercise_at(id) is some(saved) and identical(saved, old exercise)
  claim if (old self).is_valid() and (old exercise).is_sound() { @is_valid() }
  claim every person: Text {
    if is_next(person, (old self).exercise_at(id), old exercise) { @follows(old self, person) }
  }

  instructor = copy exercise.instructor
  @exercises.put(id, Private(instructor, exercise))
}

// Only the rules may call this, as the claim in main.stet makes sure.
fn look_inside(stored: Private<Exercise>) -> read Exercise {
  stored.read(private_rows.read_as(stored.owner)) else panic("it's the owner")
}

// The check that every saved exercise has passed.
fn is_sound(exercise: Exercise) -> Bool {
  claim result == exercise.is_sound()

  safety.is_safe(exercise.scenario, exercise.flights())
    and exercise.has_sound_crews()
    and exercise.has_claims_in_order()
}

// An exercise that was just created has no `was`, and one that was deleted has no `now`.
fn may_change(person: Str, was: Exercise?, now: Exercise?) -> Bool {
  match (was, now) {
    (some(before), some(after)) => before.instructor == after.instructor
      and (before.instructor == person
        or (before.trainees.has(person) and history.is_trainees_change(person, before, after)))
    (some(only), none) | (none, some(only)) => only.instructor == person
    (none, none) => true
  }
}

fn are_permitted(person: Str, before: State, after: State) -> Bool {
  claim if after.follows(before, person) { result }

  after.exercises.all_changes(before.exercises, (_, was, now) => {
    may_change(person, was.map(look_inside), now.map(look_inside))
  })
}

fn are_sound(before: State, after: State) -> Bool {
  claim if after.is_valid() { result }

  after.exercises.all_changes(before.exercises, (_, _, now) => {
    now is not some(stored) or is_sound(look_inside(stored))
  })
}

fn keep_history(before: State, after: State) -> Bool {
  claim every person: Text {
    if after.follows(before, person) { result }
  }

  after.exercises.all_changes(before.exercises, (_, was, now) => {
    (some(earlier), some(later)) = (was, now) else return true
    history.is_kept(look_inside(earlier), look_inside(later))
  })
}

fn count_changes(before: State, after: State) -> Int {
  var count = 0
  _ = after.exercises.all_changes(before.exercises, (_, _, _) => {
    count += 1
    true
  })

  count
}

pub State is saved_state.Stored {
  keeps_members = true

  fn rules(before: State, after: State, edit tx: Tx) {
    State { exercises } = after  // A new table won't compile until it's listed here.

    is_permitted = are_permitted(tx.user_id, before, after)
    is_safe = are_sound(before, after)
    keeps_history = keep_history(before, after)
    tx.guard_rule("a trainee changes only their own claims", is_permitted)
    tx.guard_rule("every plan is safe to fly", is_safe)
    tx.guard_rule("a claimed timetable changes only for cause, and never its past", keeps_history)

    // No route can break those three, so they never refuse a closure. And a route that let a
    // trainee do what only the instructor may wouldn't be proved.
    if not tx.skips_proof {
      proved require if before.is_valid() { is_safe and after.is_valid() }
      proved require if before.is_valid() { keeps_history }
      proved require if before.is_valid() { is_permitted }
    }

    // An exercise can be large, and other writers wait for a change.
    tx.guard_rule("a change edits at most one exercise", count_changes(before, after) <= 1)
    tx.guard_rule(
      "an instructor has at most 100 exercises",
      exercises.count_by(it => it.instructor, tx.user_id) <= 100,
      message: "You have too many exercises. Delete one first.",
    )
  }
}
