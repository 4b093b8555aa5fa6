// Creating, finding and deleting exercises.
import error
import json { Json }
import server/http { Created, Reply, Request, Response, SignedIn }
import server/private_rows { Private }
import server/verbs { Verbs }
import ./clock { ClockTime }
import ./exercise { Exercise }
import ./scenario { Name, ReserveMinutes, Scenario }
import ./state { database }

pub fn add_routes(edit router: http.Router<Text>) { router.write("POST /exercises", create) }

data NewExercise is Json {
  name: Name,
  sunrise: ClockTime,
  sunset: ClockTime,
  reserve_minutes: ReserveMinutes,
  now: ClockTime? = none,
}

data Summary is Json { id: Text, name: Text, now: ClockTime }

fn summary(id: Str, exercise: Exercise) -> Summary {
  Summary { id, name: exercise.name, now: ClockTime(exercise.now) }
}

fn create(caller: SignedIn<Text>, request: Request, new: NewExercise) -> Response {
  (sunrise, sunset) = (new.sunrise.minute, new.sunset.minute)
  error.check(sunrise < sunset, "sunset must be after sunrise")

  database.write(request, caller, (state, tx) => {
    id = tx.new_id()
    exercise = Exercise {
      name: new.name,
      instructor: tx.user_id,
      scenario: Scenario { sunrise, sunset, reserve_minutes: new.reserve_minutes },
      now: new.now?.minute else sunrise,
    }

    state.exercises.insert(id, Private(tx.user_id, exercise))
    Created(summary(id, exercise)).respond()
  })
}
