// Runs the largest exercises that the limits allow through the built server, with real sockets and
// files, and prints each one's slowest request. Any reply but a 2xx fails the script.
import exec
import json { Json }
import unix
import ./days { Shape, close_lake, enter, queues }
import ./driver { Session, start }

data Assignment is Json { number: Int, aircraft: Text, takes_off: Text }
data Affected is Json { diverted: List<Int> }
data Board is Json { assignments: List<Assignment> }

// Claims one aircraft's day and everyone's first flights, and closes sources while they fly.
// Then it sends a crew home early, and returns the board that's left.
fn play(edit session: Session, id: Str) -> Text {
  for i in 0..80 {
    _ = session.call("PUT", "/exercises/{id}/trainees/pilot-n{i}")
  }

  offers = json.decode<Board>(session.call("GET", "/exercises/{id}/assignments")).assignments
  for offer in offers.filter(it => it.takes_off <= "00:30" or it.aircraft == offers[0].aircraft) {
    session.act_as("pilot-{offer.aircraft}")
    _ = session.call("PUT", "/exercises/{id}/assignments/{offer.number}/claim")
  }

  session.act_as("ann")
  var diverted = 0
  for i in 0..10 {
    now = json.object().put("now", if i < 5 { "00:03" } else { "00:30" }).finish()
    _ = session.call("PUT", "/exercises/{id}/clock", now)
    closure = session.call("PUT", "/exercises/{id}/sources/n{i}/closure")
    diverted += json.decode<Affected>(closure).diverted.size
  }

  if diverted == 0 { panic("no flight was diverted") }

  other = offers.last_where(it => it.aircraft != offers[0].aircraft) else panic("just one flies")
  duty: Url = "/exercises/{id}/aircraft/{other.aircraft}/duty"
  _ = session.call("PUT", duty, `{"duty_ends":"13:00"}`)

  _ = session.call("GET", "/exercises/{id}/gaps")
  _ = session.call("GET", "/exercises/{id}/scenario")
  session.call("GET", "/exercises/{id}/assignments")
}

fn play_queues(edit session: Session) {
  for queue in queues() {
    session.slowest = 0s
    _ = close_lake(edit session, queue)
    Console.print("{queue.ponds.size} ponds: {session.slowest} at the slowest")
  }
}

fn main() {
  var session = Session(), server = start()
  session.sign_up("ann")
  for i in 0..80 { session.sign_up("pilot-n{i}") }
  session.act_as("ann")

  play_queues(edit session)

  var boards = Map<Text, Text>()
  for shape in Shape.all {
    session.slowest = 0s
    id = enter(edit session, shape)
    boards[id] = play(edit session, id)
    count = json.decode<Board>(boards[id]).assignments.size
    Console.print("{shape.name}: {count} assignments, and {session.slowest} at the slowest")
  }

  _ = exec.stop(server, :kill, 0s)
  server = start()
  for id, board in boards {
    if session.call("GET", "/exercises/{id}/assignments") != board { panic("a plan was lost") }
  }

  // On Windows, :term is a kill.
  stopped = exec.stop(server, :term, 10s)
  if stopped is not :exited(0) and Process.system() is not :windows {
    panic("the server didn't stop cleanly")
  }
}
