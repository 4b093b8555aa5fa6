// How the scenes read an exercise back: its assignments, their timetables and its gaps.
import server/scenarios { Reply, TestClient }
import /src/clock { ClockTime, Span }
import /src/samples { at }

// The path of each assignment on the board, or of each of one aircraft's, by takeoff time.
pub fn assignment_paths(client: TestClient, path: Str, aircraft: Str? = none) -> List<Text> {
  board = client.get("{path}/assignments")
  var paths = List<Text>()
  for i in 0..board.int_at("assignments.size") {
    if aircraft is some(name) and board.text_at("assignments.{i}.aircraft") != name { continue }
    paths.push("{path}/assignments/{board.int_at("assignments.{i}.number")}")
  }

  paths
}

// The path of an aircraft's first assignment, or of a later one.
pub fn assignment_of(client: TestClient, path: Str, aircraft: Str, index: Size = 0) -> Text {
  assignment_paths(client, path, aircraft)[index]
}

// Those assignments, each with its timetable.
pub fn flights_of(client: TestClient, path: Str, aircraft: Str? = none) -> List<Reply> {
  assignment_paths(client, path, aircraft).map(it => client.get(it))
}

pub fn landing(assignment: Reply) -> Text {
  "{assignment.text_at("to")} at {assignment.text_at("lands")} after {assignment.int_at("circuits")}"
}

// Each stop in a few words, such as "fill Cabril 10:31-10:32" or "drop 4 Village 10:35".
pub fn stops_of(assignment: Reply) -> List<Text> {
  List.filled_by(assignment.int_at("timetable.size"), index => {
    stop = "timetable.{index}"
    (task, leaves) = (assignment.text_at("{stop}.task"), assignment.text_at("{stop}.leaves"))
    if task == "turn" { return "turn {leaves}" }
    place = assignment.text_at("{stop}.place")
    if task == "fill" {
      return "fill {place} {assignment.text_at("{stop}.arrives")}-{leaves}"
    }

    "drop {assignment.int_at("{stop}.circuit")} {place} {leaves}"
  })
}

// The gaps that a report lists for the fire with this index.
pub fn gaps_in(report: Reply, fire: Size) -> List<Span> {
  List.filled_by(report.int_at("fires.{fire}.gaps.size"), index => {
    gap = "fires.{fire}.gaps.{index}"
    Span { from: at(report.text_at("{gap}.from")), until: at(report.text_at("{gap}.until")) }
  })
}

// Those that begin in this time, each as "10:28-10:36".
pub fn gaps_beginning(report: Reply, fire: Size, earliest: Str, latest: Str) -> List<Text> {
  gaps_in(report, fire)
    .filter(gap => at(earliest) <= gap.from <= at(latest))
    .map(gap => "{ClockTime(gap.from)}-{ClockTime(gap.until)}")
}

pub fn serta_gaps(client: TestClient, path: Str) -> List<Text> {
  gaps_beginning(client.get("{path}/gaps"), 0, "00:00", "23:59")
}

// These two are for telling whether anything has changed.
pub fn board_and_gaps(client: TestClient, path: Str) -> Text {
  client.get("{path}/assignments").body + client.get("{path}/gaps").body
}

pub fn whole_exercise(client: TestClient, path: Str) -> Text {
  client.get("{path}/scenario").body + board_and_gaps(client, path)
}

// The reply to a closure, or to putting a fire out, that affects no claim.
pub const nobody = `{"diverted":[],"withdrawn":[]}`
