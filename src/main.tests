// The tests that cover every route at once. Those of each feature are in scenes/.
import server/access_test { Customer }
import server/request_search
import server/scenarios { TestClient, anonymous }
import server/two_worlds
import ./scenes/reading { assignment_of }
import ./scenes/setup {
  Day, base, cabril_day, create_exercise, drill, end_duty, enroll, enter, fire, fire_boss, river,
  send_to, serta, set_clock, sign_up, village,
}

// Runs the real server on a simulated network, disk and clock.
pub fn with_server(scenario: fn()) { scenarios.run(main, scenario) }

// access_test and request_search find each route by themselves, and copy the requests that are sent
// here.
fn set_up_customer(name: Str) -> Customer {
  instructor = sign_up(name)
  path = create_exercise(instructor, name)
  enter(instructor, path, cabril_day)
  (trainee, spare) = (enroll(instructor, path, "{name}1"), enroll(instructor, path, "{name}2"))
  flown = assignment_of(instructor, path, "A1")
  expect instructor.put("{flown}/claim", "").status() == 200
  expect set_clock(instructor, path, "10:12") == 200
  expect instructor.put("{flown}/drops/1", "").status() == 200

  kinds = `"helicopter","light_amphibian","heavy_amphibian"`
  airport = base.replace("Proença", name).replace("}", `,"suits":[` + kinds + "]}")
  sea = river.replace("Rio Tejo", name).replace(`"light_amphibian"`, kinds)
  canadair = fire_boss(name).replace("light", "heavy")
  for (list, body) in [("bases", airport), ("sources", sea), ("aircraft", canadair)] {
    expect instructor.post("{path}/{list}", body).status() == 201
  }

  expect instructor.put("{path}/sources/Cabril/closure", "").status() == 200
  expect instructor.delete("{path}/sources/Cabril/closure").status() == 204
  expect instructor.post("{path}/fires", village).status() == 201
  expect instructor.put("{path}/fires/Village/urgency", "").status() == 204
  expect instructor.delete("{path}/fires/Village/urgency").status() == 204
  expect instructor.put("{flown}/fire", `{"fire":"Village"}`).status() == 200
  expect instructor.put("{path}/fires/Village/out", "").status() == 200
  expect end_duty(instructor, path, "A3", "15:00").status() == 200

  next = assignment_of(trainee, path, "A2")
  expect trainee.put("{next}/claim", "").status() == 200
  expect trainee.delete("{next}/claim").status() == 204
  expect trainee.put("{next}/claim", "").status() == 200
  Customer {
    people: [instructor, trainee],
    refused: [
      (trainee, "POST PUT DELETE /exercises/:id/* except /exercises/:id/assignments/*"),
      (trainee, "PUT /exercises/:id/assignments/:number/fire"),
    ],
    leavers: [(spare, instructor.new_request("DELETE", "{path}/trainees/{name}2", ""))],
  }
}

// two_worlds tries every word and number of a scene in every input, so this day is small. Its plan
// is one assignment of one circuit, which is number 1.
const small_day = Day { ..cabril_day, fleet: 1, fires: [fire.replace("}", `,"ends":"10:14"}`)] }

fn fly_and_close(ann: TestClient, tom: TestClient, path: Str) {
  expect tom.put("{path}/assignments/1/claim", "").status() == 200
    and set_clock(ann, path, "10:12") == 200
  expect tom.put("{path}/assignments/1/drops/1", "").status() == 200
  expect ann.put("{path}/sources/Cabril/closure", "").status() == 200
}

// Sends the requests whose inputs have to agree, which two_worlds can't make up by itself.
fn pry(outsider: TestClient, path: Str) {
  for number in [1, 2] {
    _ = outsider.get("{path}/assignments/{number}")
    _ = outsider.put("{path}/assignments/{number}/claim", "")
    _ = outsider.put("{path}/assignments/{number}/drops/1", "")
  }

  _ = outsider.put("{path}/sources/Cabril/closure", "")
  _ = outsider.put("{path}/fires/{serta}/out", "")
  _ = outsider.put("{path}/fires/{serta}/urgency", "")
  _ = send_to(outsider, path, 1, "Sertã")
  _ = end_duty(outsider, path, "A1", "09:00")
  _ = outsider.put("{path}/clock", `{"now":"10:05"}`)
  _ = outsider.post("{path}/aircraft", fire_boss("A1"))
  _ = outsider.delete("{path}/trainees/tom")
}

// Trying every two of a scene's numbers in this route takes more than a test may, so `pry` sends
// it.
const pried_only = ["PUT /exercises/:id/assignments/:number/drops/:circuit"]

test "each route keeps classes apart" with scenarios {
  set_time_limit(5m)

  access_test.run(with_server, set_up_customer, [
    // Any instructor may enroll any member, by the name that they signed up with.
    :shared_input("PUT /exercises/:id/trainees/:name*", "name"),

    // A new entry may have a name that's also used in someone else's exercise.
    :shared_input("POST /exercises/:id/sources", "name"),
    :shared_input("POST /exercises/:id/aircraft", "name"),
  ])
}

test "no sequence of requests breaks a rule" (seed: request_search.Seed) with scenarios {
  set_time_limit(120s)
  request_search.run(with_server, seed, set_up_customer)
}

test "an outsider can't tell that an exercise exists" with scenarios {
  set_time_limit(5m)

  two_worlds.run(with_server, worlds => {
    (ann, tom, bob) = (sign_up("ann"), sign_up("tom"), sign_up("bob"))
    expect bob.put("{create_exercise(bob)}/trainees/tom", "").status() == 204
    created = worlds.secretly(owner: ann, outsiders: [bob, anonymous()], () => {
      reply = ann.post("/exercises", drill)
      path = "/exercises/{reply.text_at("id")}"
      enter(ann, path, small_day)
      expect ann.put("{path}/trainees/tom", "").status() == 204
      fly_and_close(ann, tom, path)
      reply
    })

    pry(bob, "/exercises/{created.text_at("id")}")
  }, except: pried_only)
}

test "a dismissed trainee can't tell what has happened since" with scenarios {
  set_time_limit(5m)

  two_worlds.run(with_server, worlds => {
    ann = sign_up("ann")
    path = create_exercise(ann)
    enter(ann, path, small_day)
    (tom, una) = (enroll(ann, path, "tom"), enroll(ann, path, "una"))
    expect una.put("{path}/assignments/1/claim", "").status() == 200
    expect ann.delete("{path}/trainees/una").status() == 204
    _ = worlds.secretly(owner: ann, outsiders: [una], () => {
      fly_and_close(ann, tom, path)
      ann.get(path)
    })

    pry(una, path)
  }, except: pried_only)
}
