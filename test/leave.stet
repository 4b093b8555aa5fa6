// Closes the account of a trainee who is in more large exercises than the store can save in one
// change. Any member can be put in that place, since instructors enroll whom they like.
import exec
import json { Json }
import tasks
import ./driver { Session, helicopter, north, start }

data Summary is Json { id: Text }
data Summaries is Json { exercises: List<Summary> }

// It has a drop in every minute of the day on each of twenty fires. The water comes last, so that
// the day is planned only once.
fn enter_busy_day(edit session: Session) -> Text {
  id = session.create_exercise()
  _ = session.call("POST", "/exercises/{id}/bases", north("Base", 0.0).finish())
  for i in 0..40 {
    aircraft = helicopter(i, "Base", 200)
      .put("endurance_minutes", 720)
      .put("fill_minutes", 1)
      .put("refuel_minutes", 1)
    _ = session.call("POST", "/exercises/{id}/aircraft", aircraft.finish())
  }

  for i in 0..20 {
    fire = north("n{i}", 0.0).put("limit", 80).put("drop_every_minutes", 1)
    _ = session.call("POST", "/exercises/{id}/fires", fire.finish())
  }

  lake = north("Lake", 0.0).put("suits", ["helicopter"]).put("limit", 80)
  _ = session.call("POST", "/exercises/{id}/sources", lake.finish())
  id
}

fn main() {
  var session = Session(), server = start()
  for name in ["ann", "bob", "rui", "tom"] { session.sign_up(name) }
  for instructor in ["ann", "bob"] {
    session.act_as(instructor)
    for _ in 0..90 {
      id = enter_busy_day(edit session)
      _ = session.call("PUT", "/exercises/{id}/trainees/rui")
    }
  }

  session.act_as("rui")
  own = session.create_exercise()
  _ = session.call("PUT", "/exercises/{own}/trainees/tom")
  _ = session.call("DELETE", "/me", `{"password":"a long password"}`)

  session.act_as("tom")
  deadline = Clock.monotonic() + 60s
  while not json.decode<Summaries>(session.call("GET", "/exercises")).exercises.is_empty() {
    if Clock.monotonic() > deadline { panic("a closed account's exercise wasn't deleted") }
    _ = tasks.sleep(100ms)
  }

  _ = exec.stop(server, :kill, 0s)
}
