// The stored data, and the rules that every change to it has to pass.
import server/private_rows { Private }
import server/saved_state { Tx }
import server/store
import ./exercise { Exercise }

pub data ExerciseIndexes { instructor: store.Index<Text> }

pub ExerciseIndexes is store.Indexes<Text, Private<Exercise>> {
  fn add_keys(edit self, _id: Text, stored: Private<Exercise>) { @instructor.add(stored.owner) }
}

// A whole exercise is one row, since a plan ties all of its parts together. The row's owner is the
// instructor, and handlers look inside it only through access.stet.
pub type State {
  pub exercises: store.Table<Text, Private<Exercise>, store.InMemory, ExerciseIndexes> =
    store.Table(),
}

pub State is store.Tables

pub const database = saved_state.Database<State>.new()

// Deletes a removed member's exercises. The library calls it as that member.
pub fn State.remove_member(edit self, edit tx: Tx, _member_id: Str) {
  State { exercises: _ } = self  // A new table won't compile until it's listed here.
  for id in @exercises.all_with_key(it => it.instructor, tx.user_id).keys() {
    @exercises.remove(id)
  }
}

pub State is saved_state.Stored {
  keeps_members = true

  fn rules(before: State, after: State, edit tx: Tx) {
    State { exercises } = after  // A new table won't compile until it's listed here.

    by_instructor = exercises.all_changes(before.exercises, (_, was, now) => {
      was?.owner == now?.owner or [was?.owner, now?.owner].all(id => id is none or id == tx.user_id)
    })

    tx.guard_rule("only its instructor creates or deletes an exercise", by_instructor)

    tx.guard_rule(
      "an instructor has at most 100 exercises",
      exercises.count_by(it => it.instructor, tx.user_id) <= 100,
      message: "You have too many exercises. Delete one first.",
    )
  }
}
