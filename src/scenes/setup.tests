// How the scenes begin: the people, the days that they enter, and the commands that many send.
// A scene is given its exercise's path, and then its instructor, who is Ann.
import json
import server/scenarios { Reply, TestClient, anonymous, as_user }
import /src/main { with_server }

pub const drill =
  `{"name":"Drill","sunrise":"06:30","sunset":"20:30","reserve_minutes":30,"now":"10:00"}`

// The entries of README.md's example. The river has a space in its name here.
pub const base = `{"name":"Proença","lat":39.73,"lon":-7.87}`

pub const reservoir =
  `{"name":"Cabril","lat":39.93,"lon":-8.12,"suits":["light_amphibian"],"limit":3}`

pub const river =
  `{"name":"Rio Tejo","lat":39.66,"lon":-8.05,"suits":["light_amphibian"],"limit":3}`

pub const fire = `{"name":"Sertã","lat":39.83,"lon":-8.1,"limit":3,"drop_every_minutes":4}`
pub const village = `{"name":"Village","lat":39.88,"lon":-8.15,"limit":3,"drop_every_minutes":4}`

pub const serta = "Sert%C3%A3"  // as it's written in a path

pub fn source_called(name: Str) -> Text { reservoir.replace(`"Cabril"`, json.quote(name)) }

pub fn fire_called(name: Str) -> Text { fire.replace(`"Sertã"`, json.quote(name)) }

pub fn fire_boss(name: Str) -> Text {
  json.object()
    .put("name", name)
    .put("kind", "light_amphibian")
    .put("base", "Proença")
    .put("speed_kmh", 270)
    .put("endurance_minutes", 180)
    .put("fill_minutes", 1)
    .put("refuel_minutes", 30)
    .put("duty_starts", "08:00")
    .put("duty_ends", "20:00")
    .finish()
}

pub fn with_limit(entry: Str, limit: Int) -> Text {
  entry.replace(`"limit":3`, "\"limit\":{limit}")
}

// What an instructor enters. By default it's README.md's example.
pub data Day {
  bases: List<Text> = [base],
  sources: List<Text> = [reservoir, river],
  fleet: Size = 3,  // named from A1
  fires: List<Text> = [fire],
  has_fleet_last: Bool = false,  // Each aircraft then replans, so offers aren't numbered from 1.
}

pub const cabril_day = Day { sources: [reservoir], has_fleet_last: true }

pub fn sign_up(name: Str) -> TestClient {
  as_user(name).with_login(anonymous().post("/join", "name={name}&password={name}+password", :form))
}

// Returns the new exercise's path.
pub fn create_exercise(instructor: TestClient, name: Str = "Drill") -> Text {
  "/exercises/{instructor.post("/exercises", drill.replace("Drill", name)).text_at("id")}"
}

pub fn enter(instructor: TestClient, path: Str, day: Day) {
  fleet = List.filled_by(day.fleet, index => fire_boss("A{index + 1}"))
  var lists = [
    ("bases", day.bases),
    ("sources", day.sources),
    ("aircraft", fleet),
    ("fires", day.fires),
  ]
  if day.has_fleet_last { lists.swap(2, 3) }
  for (list, entries) in lists {
    for entry in entries {
      expect instructor.post("{path}/{list}", entry).status() == 201
    }
  }
}

pub fn enroll(instructor: TestClient, path: Str, name: Str) -> TestClient {
  trainee = sign_up(name)
  expect instructor.put("{path}/trainees/{name}", "").status() == 204
  trainee
}

pub fn set_clock(instructor: TestClient, path: Str, now: Str) -> Int {
  instructor.put("{path}/clock", json.object().put("now", now).finish()).status()
}

pub fn send_to(client: TestClient, path: Str, number: Int, name: Str) -> Reply {
  client.put("{path}/assignments/{number}/fire", json.object().put("fire", name).finish())
}

pub fn end_duty(client: TestClient, path: Str, aircraft: Str, time: Str) -> Reply {
  body = json.object().put("duty_ends", time).finish()
  client.put("{path}/aircraft/{aircraft.percent_encode()}/duty", body)
}

pub fn on_day(day: Day, scene: fn(Str, TestClient)) {
  with_server(() => {
    ann = sign_up("ann")
    path = create_exercise(ann)
    enter(ann, path, day)
    scene(path, ann)
  })
}

pub fn on_example_day(scene: fn(Str, TestClient)) { on_day(Day {}, scene) }

// The day with only Cabril for water. The scene is also given two trainees, Tom and Una.
pub fn with_class(scene: fn(Str, TestClient, TestClient, TestClient)) {
  on_day(cabril_day, (path, ann) => {
    scene(path, ann, enroll(ann, path, "tom"), enroll(ann, path, "una"))
  })
}

// The example day at 10:30, with its first assignments claimed by Tom, Una and Val, in that order.
// The scene is also given those pilots. Assignments 1 and 2 are in the air, and 3 isn't yet.
pub fn at_half_past_ten(claims: Size, scene: fn(Str, TestClient, [TestClient])) {
  on_example_day((path, ann) => {
    pilots = ["tom", "una", "val"][..claims].map(name => enroll(ann, path, name))
    for i, pilot in pilots {
      expect pilot.put("{path}/assignments/{i + 1}/claim", "").status() == 200
    }

    expect set_clock(ann, path, "10:30") == 200
    scene(path, ann, pilots)
  })
}

// At 10:30, assignments 1 and 2 have reported every drop on Sertã, 3 is claimed, and another fire
// has just been entered. The scene is also given Tom.
pub fn with_new_fire(scene: fn(Str, TestClient, TestClient), new_fire: Str = village) {
  at_half_past_ten(claims: 3, (path, ann, pilots) => {
    for (number, circuit) in [(1, 1), (1, 2), (1, 3), (2, 1), (2, 2)] {
      drop = "{path}/assignments/{number}/drops/{circuit}"
      expect pilots[number - 1].put(drop, "").status() == 200
    }

    expect ann.post("{path}/fires", new_fire).status() == 201
    scene(path, ann, pilots[0])
  })
}
