// Marks fires urgent, changes duties, redirects flights and puts fires out in the largest
// exercises, and prints each one's slowest command. Any reply but a 2xx fails the script, except
// for a redirect's 409.
import exec
import json
import /test/days { Shape, close_lake, enter, queues }
import /test/driver { Session, start }
import /test/pilots { Assignment, claim_all, read_board, sign_up_class }

// Returns the flights that are in the air at 00:01.
fn launch(edit session: Session, id: Str) -> List<Assignment> {
  offers = read_board(session.call("GET", "/exercises/{id}/assignments"))
  first = offers.filter(it => it.takes_off == "00:00")
  claim_all(edit session, id, first)
  _ = session.call("PUT", "/exercises/{id}/clock", `{"now":"00:01"}`)
  first
}

fn move_fleet(edit session: Session, id: Str, name: Str) {
  flying = launch(edit session, id)
  session.slowest = 0s
  for i in 0..19 {
    _ = session.call("PUT", "/exercises/{id}/fires/n{i}/urgency")
  }

  for i in 4..19 {
    _ = session.call("DELETE", "/exercises/{id}/fires/n{i}/urgency")
  }

  for time in ["13:00", "23:59"] {
    duty = json.object().put("duty_ends", time).finish()
    for i in 0..3 {
      _ = session.call("PUT", "/exercises/{id}/aircraft/n{i}/duty", duty)
    }
  }

  var redirected = 0
  for flight in flying.first_items(5) {
    for fire in 0..20 {
      to = json.object().put("fire", "n{fire}").finish()
      path: Url = "/exercises/{id}/assignments/{flight.number}/fire"
      if flight.fire != "n{fire}" and session.try_put(path, to) {
        redirected += 1
        break
      }
    }
  }

  for i in 0..20 { _ = session.call("PUT", "/exercises/{id}/fires/n{i}/out") }
  Console.print("{name}: {redirected} redirected, and {session.slowest} at the slowest")
}

fn main() {
  var session = Session(), server = start()
  sign_up_class(edit session)

  for shape in Shape.all {
    move_fleet(edit session, enter(edit session, shape), shape.name)
  }

  for queue in queues() {
    move_fleet(edit session, close_lake(edit session, queue), "{queue.ponds.size} ponds")
  }

  _ = exec.stop(server, :kill, 0s)
}
