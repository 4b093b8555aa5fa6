// Runs the largest exercises that the limits allow through the built server, with real sockets and
// files, and prints each one's slowest request. Any reply but a 2xx fails the script.
import exec
import json { Json }
import unix
import ./days { Shape, close_lake, enter, queues }
import ./driver { Session, start }
import ./pilots { claim_all, read_board, sign_up_class }

data Affected is Json { diverted: List<Int> }

// Claims one aircraft's day and everyone's first flights, and closes sources while they fly.
// Then it sends a crew home early, and returns the board that's left.
fn play(edit session: Session, id: Str) -> Text {
  offers = read_board(session.call("GET", "/exercises/{id}/assignments"))
  wanted = offers.filter(it => it.takes_off <= "00:30" or it.aircraft == offers[0].aircraft)
  claim_all(edit session, id, wanted)

  var diverted = 0
  for i in 0..10 {
    now = json.object().put("now", if i < 5 { "00:03" } else { "00:30" }).finish()
    _ = session.call("PUT", "/exercises/{id}/clock", now)
    closure = session.call("PUT", "/exercises/{id}/sources/n{i}/closure")
    diverted += json.decode<Affected>(closure).diverted.size
  }

  if diverted == 0 { panic("no flight was diverted") }

  other = offers.last_where(it => it.aircraft != offers[0].aircraft) else panic("just one flies")
  duty: Url = "/exercises/{id}/aircraft/{other.aircraft}/duty"
  _ = session.call("PUT", duty, `{"duty_ends":"13:00"}`)

  _ = session.call("GET", "/exercises/{id}/gaps")
  _ = session.call("GET", "/exercises/{id}/scenario")
  session.call("GET", "/exercises/{id}/assignments")
}

fn play_queues(edit session: Session) {
  for queue in queues() {
    session.slowest = 0s
    _ = close_lake(edit session, queue)
    Console.print("{queue.ponds.size} ponds: {session.slowest} at the slowest")
  }
}

fn main() {
  var session = Session(), server = start()
  sign_up_class(edit session)

  play_queues(edit session)

  var boards = Map<Text, Text>()
  for shape in Shape.all {
    session.slowest = 0s
    id = enter(edit session, shape)
    boards[id] = play(edit session, id)
    count = read_board(boards[id]).size
    Console.print("{shape.name}: {count} assignments, and {session.slowest} at the slowest")
  }

  _ = exec.stop(server, :kill, 0s)
  server = start()
  for id, board in boards {
    if session.call("GET", "/exercises/{id}/assignments") != board { panic("a plan was lost") }
  }

  // On Windows, :term is a kill.
  stopped = exec.stop(server, :term, 10s)
  if stopped is not :exited(0) and Process.system() is not :windows {
    panic("the server didn't stop cleanly")
  }
}
