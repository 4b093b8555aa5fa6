// These tests run the real server on a simulated network, disk and clock.
import server/access_test { Customer }
import server/request_search
import server/scenarios { TestClient, anonymous, as_user, day, kill, start, wait }

fn with_server(scenario: fn()) { scenarios.run(main, scenario) }

fn sign_up(name: Str) -> TestClient {
  as_user(name).with_login(anonymous().post("/join", "name={name}&password={name}+password", :form))
}

fn log_in(name: Str) -> TestClient {
  as_user(name)
    .with_login(anonymous().post("/login", "name={name}&password={name}+password", :form))
}

const drill =
  `{"name":"Drill","sunrise":"06:30","sunset":"20:30","reserve_minutes":30,"now":"10:00"}`

test "an exercise is saved once for each idempotency key, even across a crash" with scenarios {
  with_server(() => {
    ann = sign_up("ann").with_header("idempotency-key", "k")
    first = ann.post("/exercises", drill)
    expect first.status() == 201 and first.text_at("now") == "10:00"

    kill()
    start([])
    expect ann.post("/exercises", drill).text_at("id") == first.text_at("id")
  })
}

test "an exercise needs a day that makes sense" with scenarios {
  with_server(() => {
    ann = sign_up("ann")
    for (good, bad) in [("20:30", "06:30"), ("20:30", "25:00"), (":30,", ":-1,"), ("Drill", " ")] {
      expect ann.post("/exercises", drill.replace(good, bad)).status() == 400
    }
  })
}

// The next two tests find each route by themselves, and copy the requests that are sent here.
fn set_up_customer(name: Str) -> Customer {
  (instructor, spare) = (sign_up(name), log_in(name))
  expect instructor.post("/exercises", drill.replace("Drill", name)).status() == 201
  Customer { people: [instructor], leavers: [(spare, spare.new_request("POST", "/logout", ""))] }
}

test "each route keeps classes apart" with scenarios {
  set_time_limit(5m)
  access_test.run(with_server, set_up_customer)
}

test "no sequence of requests breaks a rule" (seed: request_search.Seed) with scenarios {
  request_search.run(with_server, seed, set_up_customer)
}

test "an old session needs the password to delete the account" with scenarios {
  with_server(() => {
    ann = sign_up("ann")
    wait(day)
    expect ann.delete("/me").status() == 403
    expect ann.call("DELETE", "/me", `{"password":"ann password"}`).status() == 204
  })
}
