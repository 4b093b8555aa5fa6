// Starts the server on what it saved before drops named their fires. Ann's flight is on the second
// of two fires. She has reported its first drop, and been diverted by a closure.
import exec
import io
import json
import ./driver { Session, start }

const old_data = embed "old_data/"

fn main() {
  io.make_folders("data")
  for (name, bytes) in old_data { io.save("data/{name}", bytes) }

  var session = Session(), server = start()
  login = session.call("POST", "/login", `{"name":"ann","password":"ann password"}`)
  session.tokens["ann"] = json.parse(login).at("token").text()
  session.act_as("ann")
  id = json.parse(session.call("GET", "/exercises")).at("exercises").item(0).at("id").text()

  flown = json.parse(session.call("GET", "/exercises/{id}/assignments/1"))
  first_drop = flown.at("timetable").item(1)
  if first_drop.at("place").text() != "Sertã" or not first_drop.at("reported").bool() {
    panic("a reported drop has changed")
  }

  report = json.parse(session.call("GET", "/exercises/{id}/gaps"))
  if report.at("fires").items().map(fire => fire.at("drops").int()) != [1, 4] {
    panic("a drop counts for the wrong fire")
  }

  _ = session.call("PUT", "/exercises/{id}/sources/Tejo/closure")
  _ = exec.stop(server, :kill, 0s)
}
