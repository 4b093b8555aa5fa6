// Creating, finding and deleting exercises, and choosing who is in them.
import error
import json { Json }
import server/http { Created, Reply, Request, Response, SignedIn }
import server/verbs { Verbs }
import ./access
import ./clock { ClockTime }
import ./exercise { Exercise }
import ./scenario { Name, ReserveMinutes, Scenario }
import ./state { database }

pub fn add_routes(edit router: http.Router<Text>) {
  router.read("GET /exercises", list)
  router.write("POST /exercises", create)
  router.read("GET /exercises/:id", show)
  router.write("DELETE /exercises/:id", delete)
  router.write("PUT /exercises/:id/trainees/:name*", enroll)
  router.write("DELETE /exercises/:id/trainees/:name*", dismiss)
}

data NewExercise is Json {
  name: Name,
  sunrise: ClockTime,
  sunset: ClockTime,
  reserve_minutes: ReserveMinutes,
  now: ClockTime? = none,
}

data Summary is Json { id: Text, name: Text, now: ClockTime }

fn summary(id: Str, exercise: Exercise) -> Summary {
  Summary { id, name: exercise.name, now: ClockTime(exercise.now) }
}

fn create(caller: SignedIn<Text>, request: Request, new: NewExercise) -> Response {
  (sunrise, sunset) = (new.sunrise.minute, new.sunset.minute)
  error.check(sunrise < sunset, "sunset must be after sunrise")

  database.write(request, caller, (state, tx) => {
    id = tx.new_id()
    exercise = Exercise {
      name: new.name,
      instructor: tx.user_id,
      scenario: Scenario { sunrise, sunset, reserve_minutes: new.reserve_minutes },
      now: new.now?.minute else sunrise,
    }

    state.add(id, exercise)
    Created(summary(id, exercise)).respond()
  })
}

data Wanted is http.Query { from: Text = "" }
data Summaries is Json { exercises: List<Summary>, next: Text? }

fn list(caller: SignedIn<Text>, request: Request, wanted: Wanted) -> Summaries {
  database.read(request, state => {
    rows = state.exercises.all_with_key(it => it.person, caller.id)
    page = rows.page(wanted.from, 50, (id, _) => summary(id, access.exercise(state, caller, id)))
    Summaries { exercises: page.items, next: page.next }
  })
}

data Details is Json {
  id: Text,
  name: Text,
  now: ClockTime,
  sunrise: ClockTime,
  sunset: ClockTime,
  reserve_minutes: Int,
  trainees: List<Text>,
}

fn show(caller: SignedIn<Text>, id: Str) -> Details {
  Exercise { name, now, scenario, trainees, .. } = access.exercise(database.state(), caller, id)
  people = database.members()
  Details {
    id,
    name,
    now: ClockTime(now),
    sunrise: ClockTime(scenario.sunrise),
    sunset: ClockTime(scenario.sunset),
    reserve_minutes: scenario.reserve_minutes,
    trainees: trainees.filter_map(trainee => people.get(trainee)?.name),
  }
}

fn delete(caller: SignedIn<Text>, request: Request, id: Str) -> Response {
  database.write(request, caller, (state, tx) => {
    access.delete(edit state, edit tx, id)
    http.empty(204)
  })
}

fn enroll(caller: SignedIn<Text>, request: Request, id: Str, name: http.WithSlashes) -> Response {
  access.as_instructor(request, caller, id, (exercise, tx) => {
    exercise.enroll(error.found(tx.members.by_name(name.text)).id)
    http.empty(204)
  })
}

fn dismiss(caller: SignedIn<Text>, request: Request, id: Str, name: http.WithSlashes) -> Response {
  access.as_instructor(request, caller, id, (exercise, tx) => {
    member = error.found(tx.members.by_name(name.text))
    if not exercise.trainees.has(member.id) { fail error.not_found() }
    exercise.dismiss(member.id)
    http.empty(204)
  })
}
