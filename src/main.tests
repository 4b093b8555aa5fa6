// These tests run the real server on a simulated network, disk and clock.
import tasks
import server/access_test { Customer }
import server/request_search
import server/scenarios { Reply, TestClient, anonymous, kill, start }
import server/two_worlds
import ./clock { ClockTime }
import ./samples { at }
import ./scenes/reading {
  assignment_of, assignment_paths, board_and_gaps, flights_of, gaps_beginning, landing, nobody,
  serta_gaps, stops_of, whole_exercise,
}
import ./scenes/setup {
  Day, at_half_past_ten, base, cabril_day, create_exercise, drill, end_duty, enroll, enter, fire,
  fire_boss, fire_called, on_day, on_example_day, reservoir, river, send_to, serta, set_clock,
  sign_up, village, with_class, with_limit, with_new_fire,
}

pub fn with_server(scenario: fn()) { scenarios.run(main, scenario) }

test "putting a fire out sends its flights home, withdraws its claims, and replans" with scenarios {
  with_new_fire((path, ann, tom) => {
    out = "{path}/fires/{serta}/out"
    expect tom.put(out, "").status() == 403
    expect ann.put("{path}/fires/Nowhere/out", "").status() == 404
    expect ann.put(out, "").body == `{"diverted":[1,2],"withdrawn":[3]}`
    expect landing(tom.get("{path}/assignments/1")) == "Proença at 10:37 after 3"
    expect landing(tom.get("{path}/assignments/2")) == "Proença at 10:36 after 2"
    expect tom.get("{path}/assignments/3").status() == 410

    gaps = tom.get("{path}/gaps")
    expect gaps.int_at("fires.0.drops") == 5
    expect gaps.json_at("fires.0.gaps") == `[{"from":"10:00","until":"10:12","minutes":12}]`
    expect gaps.text_at("fires.1.gaps.0.until") <= "10:46"

    before = board_and_gaps(tom, path)
    expect send_to(ann, path, 1, "Sertã").status() == 200 and board_and_gaps(tom, path) == before
    expect set_clock(ann, path, "10:35") == 200 and ann.put(out, "").body == nobody
    expect tom.get("{path}/scenario").text_at("fires.0.ends") == "10:30"
  })
}

test "a drop in the minute that its fire is put out stands, and can be reported later"
    with scenarios {
  with_new_fire((path, ann, tom) => {
    expect set_clock(ann, path, "10:36") == 200
      and ann.put("{path}/fires/{serta}/out", "").status() == 200
    expect set_clock(ann, path, "11:00") == 200
    expect tom.put("{path}/assignments/1/drops/4", "").int_at("drops_reported") == 4
    expect tom.put("{path}/assignments/1/drops/5", "").status() == 404
    expect tom.get("{path}/gaps").int_at("fires.0.drops") == 6
  })
}

test "a fire that hasn't started is called off" with scenarios {
  with_new_fire((path, ann, _) => {
    later = fire_called("Third").replace("}", `,"starts":"14:00"}`)
    expect ann.post("{path}/fires", later).status() == 201
    expect ann.get("{path}/assignments").contains("Third")
    expect send_to(ann, path, 1, "Third").text_at("error") == "not_burning"
    expect ann.put("{path}/fires/third/out", "").body == nobody

    entered = ann.get("{path}/scenario")
    expect entered.text_at("fires.2.starts") == "10:30"
      and entered.text_at("fires.2.ends") == "10:30"
    expect ann.get("{path}/gaps").json_at("fires.2.gaps") == "[]"
    expect not ann.get("{path}/assignments").contains("Third")
  })
}

// The stops of regular circuits at Village, the first of which has this number.
fn circuits(source: Str, number: Int, first_drop: Str, last_drop: Str, period: Int) -> List<Text> {
  var stops = List<Text>()
  for drop in at(first_drop)..=at(last_drop) by period {
    filled = drop - period / 2
    stops.push("fill {source} {ClockTime(filled - 1)}-{ClockTime(filled)}")
    stops.push("drop {number + stops.size / 2} Village {ClockTime(drop)}")
  }

  stops
}

test "an empty aircraft that's redirected fills first, and keeps what it has flown" with scenarios {
  with_new_fire((path, ann, tom) => {
    before = [1, 2, 3].map(number => tom.get("{path}/assignments/{number}"))
    sent = send_to(ann, path, 1, "Village")
    expect sent.status() == 200 and sent.body == tom.get("{path}/assignments/1").body
    expect (sent.text_at("fire"), sent.text_at("pilot")) == ("Village", "tom")
    expect sent.json_at("diverted") == "true" and landing(sent) == "Proença at 12:24 after 21"
    expect stops_of(sent)[6..] == ["turn 10:30"] + circuits("Cabril", 4, "10:35", "12:17", 6)
    for i in 0..6 {
      expect sent.json_at("timetable.{i}") == before[0].json_at("timetable.{i}")
    }

    expect stops_of(sent)[5] == "drop 3 Sertã 10:28" and sent.int_at("drops_reported") == 3

    gaps = tom.get("{path}/gaps")
    expect gaps_beginning(gaps, 1, "10:00", "10:34") == ["10:30-10:35"]
    expect gaps_beginning(gaps, 0, "10:12", "10:31") == []
    for number in [2, 3] {
      expect stops_of(tom.get("{path}/assignments/{number}")) == stops_of(before[number - 1])
    }
  })
}

test "a loaded aircraft that's redirected takes its water straight to the new fire" with scenarios {
  with_new_fire((path, ann, tom) => {
    sent = send_to(ann, path, 2, "village")
    expect stops_of(sent)[4..7] == ["fill Cabril 10:27-10:28", "turn 10:30", "drop 3 Village 10:32"]
    expect stops_of(sent)[7..] == circuits("Cabril", 4, "10:38", "11:32", 6)
    expect landing(sent) == "Proença at 11:39 after 13"
    expect gaps_beginning(tom.get("{path}/gaps"), 0, "10:12", "10:35") == ["10:28-10:36"]
  })
}

const small_village = with_limit(village, 1)

test "a redirect that's refused, or that names the present fire, changes nothing" with scenarios {
  with_new_fire((path, ann, tom) => {
    expect send_to(ann, path, 2, "Village").status() == 200
    before = board_and_gaps(tom, path)
    for (number, code) in [(1, "cannot_serve"), (3, "not_airborne")] {
      refused = send_to(ann, path, number, "Village")
      expect refused.status() == 409 and refused.text_at("error") == code
    }

    expect send_to(ann, path, 3, "Sertã").text_at("error") == "not_airborne"
    for number in [1, 3] { expect send_to(ann, path, number, "Nowhere").status() == 400 }
    expect send_to(ann, path, 9_999, "Nowhere").status() == 404
    expect send_to(ann, path, 2, "Village").status() == 200
    expect send_to(tom, path, 1, "Village").status() == 403
    expect tom.put("{path}/fires/Village/out", "").status() == 403
    expect board_and_gaps(tom, path) == before
  }, new_fire: small_village)
}

test "of two flights redirected at once to a fire with room for one, one stays" with scenarios {
  with_new_fire((path, ann, _) => {
    statuses =
      simulate(only: [], () => tasks.map([1, 2], it => send_to(ann, path, it, "Village").status()))

    // If 1 is sent first, 2 still has time to drop its load before 1 arrives.
    circuits_of_2 = ann.get("{path}/assignments/2").int_at("circuits")
    expect (statuses[0], statuses[1], circuits_of_2) is (409, 200, 13) | (200, 200, 3)
  }, new_fire: small_village)
}

test "a redirected flight can be diverted by a closure, and is the same after a restart"
    with scenarios {
  with_new_fire((path, ann, tom) => {
    expect send_to(ann, path, 1, "Village").status() == 200 and set_clock(ann, path, "10:35") == 200
    expect ann.put("{path}/sources/Cabril/closure", "").status() == 200
    (diverted, board) = (tom.get("{path}/assignments/1"), board_and_gaps(tom, path))
    expect stops_of(diverted)[8..]
      == ["drop 4 Village 10:35"] + circuits("Rio Tejo", 5, "10:49", "12:13", 14)
    expect landing(diverted) == "Proença at 12:20 after 11"

    kill()
    start([])
    expect tom.get("{path}/assignments/1").body == diverted.body
      and board_and_gaps(tom, path) == board
  })
}

test "a flight that has left a fire is left alone when that's put out, and can't go back"
    with scenarios {
  with_new_fire((path, ann, tom) => {
    sent = send_to(ann, path, 1, "Village")
    expect ann.put("{path}/fires/{serta}/out", "").body == `{"diverted":[2],"withdrawn":[3]}`
    expect stops_of(tom.get("{path}/assignments/1")) == stops_of(sent)
    expect send_to(ann, path, 1, "Sertã").text_at("error") == "not_burning"
  })
}

// The gaps over a fire that begin from its first drop to 18:59.
fn lapses(report: Reply, index: Size) -> List<Text> {
  gaps_beginning(report, index, report.text_at("fires.{index}.gaps.0.until"), "18:59")
}

// The gaps over one of the example day's fires, worked out from what pilots are shown.
fn gaps_in_timetables(client: TestClient, path: Str, name: Str) -> List<Text> {
  var times: List<Text> = ["10:00", "20:30"]
  for stop in flights_of(client, path).flat_map(stops_of) {
    if stop.starts_with("drop") and stop.contains(name) { times.push(stop.last_bytes(5)) }
  }

  times.sort()
  var gaps = List<Text>()
  for i in 1..times.size {
    if at(times[i]) - at(times[i - 1]) > 4 { gaps.push("{times[i - 1]}-{times[i]}") }
  }

  gaps
}

test "an urgent fire comes first in the offers, until it's unmarked" with scenarios {
  on_example_day((path, ann) => {
    expect ann.post("{path}/fires", village).json_at("urgent") == "false"
    (urgency, before) = ("{path}/fires/Village/urgency", ann.get("{path}/gaps"))
    expect lapses(before, 1).size == 82

    expect ann.put(urgency, "").status() == 204
    (entered, gaps) = (ann.get("{path}/scenario"), ann.get("{path}/gaps"))
    expect entered.json_at("fires.0.urgent") == "false"
      and entered.json_at("fires.1.urgent") == "true"
    expect lapses(gaps, 1) == [] and gaps.text_at("fires.1.gaps.0.until") <= "10:16"
    expect gaps_beginning(gaps, 0, "10:00", "20:30") == gaps_in_timetables(ann, path, "Sertã")

    expect ann.delete(urgency).status() == 204 and ann.get("{path}/gaps").body == before.body
    expect ann.get("{path}/scenario").json_at("fires.1.urgent") == "false"
  })
}

test "only the instructor marks a fire, and no claim changes" with scenarios {
  with_new_fire((path, ann, tom) => {
    (urgency, board) = ("{path}/fires/Village/urgency", board_and_gaps(tom, path))
    expect tom.put(urgency, "").status() == 403 and tom.delete(urgency).status() == 403
    nowhere = "{path}/fires/Nowhere/urgency"
    expect ann.put(nowhere, "").status() == 404 and ann.delete(nowhere).status() == 404
    expect board_and_gaps(tom, path) == board

    before = [1, 2, 3].map(number => stops_of(tom.get("{path}/assignments/{number}")))
    expect ann.put(urgency, "").status() == 204
    expect [1, 2, 3].map(number => stops_of(tom.get("{path}/assignments/{number}"))) == before
  })
}

test "six aircraft keep the pace of both fires, whichever are urgent" with scenarios {
  sources = [reservoir, river].map(source => with_limit(source, 6))
  on_day(Day { sources, fleet: 6, fires: [with_limit(fire, 6), village] }, (path, ann) => {
    for name in [serta, "Village"] {
      if each(false, true) {
        expect ann.put("{path}/fires/{name}/urgency", "").status() == 204
      }
    }

    for index in 0..2 { expect lapses(ann.get("{path}/gaps"), index) == [] }
  })
}

test "a crew that goes home early leaves gaps, until its duty is put back" with scenarios {
  on_example_day((path, ann) => {
    changed = end_duty(ann, path, "A3", "15:00")
    expect changed.status() == 200 and changed.body == fire_boss("A3").replace("20:00", "15:00")
    expect ann.get("{path}/scenario").json_at("aircraft.2") == changed.body
    expect ann.get("{path}/assignments").int_at("assignments.size") == 8
    [only] = flights_of(ann, path, "A3") else panic("A3 should have one offer")
    expect (only.text_at("takes_off"), only.text_at("lands")) == ("11:24", "13:50")
    expect only.int_at("minutes_left_on_landing.duty") == 70
    gaps = serta_gaps(ann, path)
    expect gaps.size == 20 and gaps[1] == "14:40-14:48"

    before = whole_exercise(ann, path)
    kill()
    start([])
    expect whole_exercise(ann, path) == before

    expect end_duty(ann, path, "A3", "20:00").status() == 200
    expect ann.get("{path}/assignments").int_at("assignments.size") == 10
    expect serta_gaps(ann, path) == ["10:00-10:12", "19:24-20:30"]
  })
}

test "crews that stay on fly until the last light" with scenarios {
  on_example_day((path, ann) => {
    fleet = ["A1", "A2", "A3"]
    for name in fleet { expect end_duty(ann, path, name, "21:00").status() == 200 }
    landings = fleet.flat_map(name => flights_of(ann, path, name).map(it => it.text_at("lands")))
    expect landings.max() == "19:58"
    expect serta_gaps(ann, path) == ["10:00-10:12", "19:52-20:30"]
  })
}

test "a duty may end at a time that the clock has passed" with scenarios {
  on_example_day((path, ann) => {
    expect end_duty(ann, path, "a3", "09:00").status() == 200
    expect flights_of(ann, path, "A3").is_empty() and serta_gaps(ann, path).size == 32
  })
}

test "claims stay as they are, but for their minutes of duty left" with scenarios {
  at_half_past_ten(claims: 2, (path, ann, _) => {
    before = [1, 2].map(number => ann.get("{path}/assignments/{number}"))
    expect end_duty(ann, path, "A2", "15:00").status() == 200
    expect ann.get("{path}/assignments/1").body == before[0].body

    second = ann.get("{path}/assignments/2")
    expect second.body == before[1].body.replace(`"duty":498`, `"duty":198`)
    expect second.text_at("lands") == "11:42" and second.json_at("diverted") == "false"
    expect second.int_at("minutes_left_on_landing.duty") == 198
    expect flights_of(ann, path, "A2").all(it => it.text_at("lands") <= "14:30")
  })
}

test "a duty can't end so soon that a flight, in the air or landed, loses its reserve"
    with scenarios {
  at_half_past_ten(claims: 2, (path, ann, _) => {
    expect set_clock(ann, path, each("10:30", "11:42", "16:00")) == 200
    before = whole_exercise(ann, path)
    for time in ["09:00", "11:00", "11:42", "12:11"] {
      refused = end_duty(ann, path, "A2", time)
      expect refused.status() == 409 and refused.text_at("error") == "duty_too_short"
      expect refused.text_at("message").starts_with("assignment 2 ")
    }

    expect end_duty(ann, path, "A2", "08:00").status() == 400
    expect whole_exercise(ann, path) == before
    expect end_duty(ann, path, "A2", "12:12").status() == 200
    expect ann.get("{path}/assignments/2").int_at("minutes_left_on_landing.duty") == 30
  })
}

test "a claim that hasn't taken off holds its crew too, until it's given back" with scenarios {
  at_half_past_ten(claims: 2, (path, ann, pilots) => {
    una = pilots[1]
    next = assignment_of(una, path, "A2", 1)
    number = una.put("{next}/claim", "").int_at("number")
    for time in ["12:11", "12:12"] {
      expect end_duty(ann, path, "A2", time).text_at("message").starts_with("assignment {number} ")
    }

    expect una.delete("{next}/claim").status() == 204
    expect end_duty(ann, path, "A2", "12:12").status() == 200 and una.get(next).status() == 410
  })
}

test "a change of duty that's refused, or that names the present time, changes nothing"
    with scenarios {
  on_example_day((path, ann) => {
    (tom, bob) = (enroll(ann, path, "tom"), sign_up("bob"))
    before = whole_exercise(ann, path)
    expect end_duty(ann, path, "A1", "20:00").body == fire_boss("A1")
    for time in ["07:59", "08:00", "24:00", "9:00"] {
      expect end_duty(ann, path, "A1", time).status() == 400
    }

    expect ann.put("{path}/aircraft/A1/duty", `{}`).status() == 400
    expect end_duty(ann, path, "A9", "15:00").status() == 404
    expect end_duty(tom, path, "A1", "15:00").status() == 403
    expect end_duty(bob, path, "A1", "15:00").status() == 404
    expect whole_exercise(ann, path) == before
  })
}

test "of a claim and an end of duty that's too soon for it, sent at once, one is refused"
    with scenarios {
  with_class((path, ann, tom, _) => {
    first = assignment_of(tom, path, "A1")
    (claimed, changed) = simulate(
      only: [],
      () => tasks.all(() => tom.put("{first}/claim", ""), () => end_duty(ann, path, "A1", "12:00")),
    )

    ends = ann.get("{path}/scenario").text_at("aircraft.0.duty_ends")
    expect (claimed.status(), changed.status(), ends) is (200, 409, "20:00") | (410, 200, "12:00")
    expect flights_of(ann, path, "A1").all(it => it.int_at("minutes_left_on_landing.duty") >= 30)
  })
}

test "whatever fails, a change of duty is saved whole or not at all, and can be sent again"
    with scenarios {
  on_example_day((path, ann) => {
    before = whole_exercise(ann, path)
    changed = simulate(() => end_duty(ann, path, "A3", "15:00"))
    after = whole_exercise(ann, path)
    expect end_duty(ann, path, "A3", "15:00").status() == 200 and serta_gaps(ann, path).size == 20
    if after == before {
      expect changed.end is not :status(200)
    } else {
      expect after == whole_exercise(ann, path)

      // The store answers 500 when a save is cut short, since it can't tell what reached the disk.
      if changed.end is :status(status) { expect status is 200 | 500 }
    }
  })
}

// Runs a scene on a day whose two fires keep their pace, and whose first two flights are claimed.
// Planned afresh around those, it would lose the pace all day.
fn with_lucky_plan(scene: fn(Str, TestClient)) {
  lucky = Day {
    bases: [`{"name":"Proença","lat":39.53,"lon":-7.97}`],
    sources: [`{"name":"W","lat":39.69,"lon":-8.06,"suits":["light_amphibian"],"limit":3}`],
    fleet: 8,
    fires: [
      `{"name":"Slow","lat":39.71,"lon":-7.93,"limit":2,"drop_every_minutes":45}`,
      `{"name":"Fast","lat":39.77,"lon":-8.03,"limit":3,"drop_every_minutes":3}`,
    ],
  }

  on_day(lucky, (path, ann) => {
    offers = assignment_paths(ann, path)
    for i, name in ["tom", "una"] {
      expect enroll(ann, path, name).put("{offers[i]}/claim", "").text_at("takes_off") == "10:00"
    }

    expect_no_lapse(ann, path)
    scene(path, ann)
  })
}

// Neither fire has a gap between its first and last drops.
fn expect_no_lapse(client: TestClient, path: Str) {
  report = client.get("{path}/gaps")
  for index in 0..2 {
    gaps = gaps_beginning(report, index, "00:00", "23:59")
    expect gaps.all(gap => gap.starts_with("10:00") or gap.ends_with("20:30"))
    expect gaps.all(gap => gap <= "10:00-10:15" or gap >= "19:00")
  }
}

test "a command that's repeated changes nothing, not even an offer's number" with scenarios {
  with_lucky_plan((path, ann) => {
    (closure, urgency) = ("{path}/sources/W/closure", "{path}/fires/Slow/urgency")
    var before = whole_exercise(ann, path)
    expect ann.delete(closure).status() == 204 and ann.delete(urgency).status() == 204
    expect whole_exercise(ann, path) == before

    expect ann.put(urgency, "").status() == 204
    before = whole_exercise(ann, path)
    expect ann.put(urgency, "").status() == 204 and whole_exercise(ann, path) == before

    expect ann.put(closure, "").status() == 200
    before = whole_exercise(ann, path)
    expect ann.put(closure, "").body == nobody and whole_exercise(ann, path) == before
  })
}

test "a crew that stays on, a new aircraft or a mark doesn't lose a pace that was kept"
    with scenarios {
  with_lucky_plan((path, ann) => {
    first_two = assignment_paths(ann, path)[..2]
    timetables = first_two.map(it => stops_of(ann.get(it)))
    for step in 0..3 {
      reply = match step {
        0 => end_duty(ann, path, "A1", "21:00")
        1 => ann.post("{path}/aircraft", fire_boss("A9"))
        else => ann.put("{path}/fires/Slow/urgency", "")
      }

      expect reply.status() == [200, 201, 204][step]
      expect_no_lapse(ann, path)
      for i, assignment in first_two {
        claimed = ann.get(assignment)
        expect claimed.text_at("status") == "claimed" and stops_of(claimed) == timetables[i]
      }
    }
  })
}

// The next two tests find each route by themselves, and copy the requests that are sent here.
fn set_up_customer(name: Str) -> Customer {
  instructor = sign_up(name)
  path = create_exercise(instructor, name)
  enter(instructor, path, cabril_day)
  (trainee, spare) = (enroll(instructor, path, "{name}1"), enroll(instructor, path, "{name}2"))
  flown = assignment_of(instructor, path, "A1")
  expect instructor.put("{flown}/claim", "").status() == 200
  expect set_clock(instructor, path, "10:12") == 200
  expect instructor.put("{flown}/drops/1", "").status() == 200

  kinds = `"helicopter","light_amphibian","heavy_amphibian"`
  airport = base.replace("Proença", name).replace("}", `,"suits":[` + kinds + "]}")
  sea = river.replace("Rio Tejo", name).replace(`"light_amphibian"`, kinds)
  canadair = fire_boss(name).replace("light", "heavy")
  for (list, body) in [("bases", airport), ("sources", sea), ("aircraft", canadair)] {
    expect instructor.post("{path}/{list}", body).status() == 201
  }

  expect instructor.put("{path}/sources/Cabril/closure", "").status() == 200
  expect instructor.delete("{path}/sources/Cabril/closure").status() == 204
  expect instructor.post("{path}/fires", village).status() == 201
  expect instructor.put("{path}/fires/Village/urgency", "").status() == 204
  expect instructor.delete("{path}/fires/Village/urgency").status() == 204
  expect instructor.put("{flown}/fire", `{"fire":"Village"}`).status() == 200
  expect instructor.put("{path}/fires/Village/out", "").status() == 200
  expect end_duty(instructor, path, "A3", "15:00").status() == 200

  next = assignment_of(trainee, path, "A2")
  expect trainee.put("{next}/claim", "").status() == 200
  expect trainee.delete("{next}/claim").status() == 204
  expect trainee.put("{next}/claim", "").status() == 200
  Customer {
    people: [instructor, trainee],
    refused: [
      (trainee, "POST PUT DELETE /exercises/:id/* except /exercises/:id/assignments/*"),
      (trainee, "PUT /exercises/:id/assignments/:number/fire"),
    ],
    leavers: [(spare, instructor.new_request("DELETE", "{path}/trainees/{name}2", ""))],
  }
}

test "each route keeps classes apart" with scenarios {
  set_time_limit(5m)

  access_test.run(with_server, set_up_customer, [
    // Any instructor may enroll any member, by the name that they signed up with.
    :shared_input("PUT /exercises/:id/trainees/:name*", "name"),

    // A new entry may have a name that's also used in someone else's exercise.
    :shared_input("POST /exercises/:id/sources", "name"),
    :shared_input("POST /exercises/:id/aircraft", "name"),
  ])
}

test "no sequence of requests breaks a rule" (seed: request_search.Seed) with scenarios {
  set_time_limit(120s)
  request_search.run(with_server, seed, set_up_customer)
}

// two_worlds tries every word and number of a scene in every input, so this day is small. Its plan
// is one assignment of one circuit, which is number 1.
const small_day = Day { ..cabril_day, fleet: 1, fires: [fire.replace("}", `,"ends":"10:14"}`)] }

fn fly_and_close(ann: TestClient, tom: TestClient, path: Str) {
  expect tom.put("{path}/assignments/1/claim", "").status() == 200
    and set_clock(ann, path, "10:12") == 200
  expect tom.put("{path}/assignments/1/drops/1", "").status() == 200
  expect ann.put("{path}/sources/Cabril/closure", "").status() == 200
}

// Sends the requests whose inputs have to agree, which two_worlds can't make up by itself.
fn pry(outsider: TestClient, path: Str) {
  for number in [1, 2] {
    _ = outsider.get("{path}/assignments/{number}")
    _ = outsider.put("{path}/assignments/{number}/claim", "")
    _ = outsider.put("{path}/assignments/{number}/drops/1", "")
  }

  _ = outsider.put("{path}/sources/Cabril/closure", "")
  _ = outsider.put("{path}/fires/{serta}/out", "")
  _ = outsider.put("{path}/fires/{serta}/urgency", "")
  _ = send_to(outsider, path, 1, "Sertã")
  _ = end_duty(outsider, path, "A1", "09:00")
  _ = outsider.put("{path}/clock", `{"now":"10:05"}`)
  _ = outsider.post("{path}/aircraft", fire_boss("A1"))
  _ = outsider.delete("{path}/trainees/tom")
}

// Trying every two of a scene's numbers in this route takes more than a test may, so `pry` sends
// it.
const pried_only = ["PUT /exercises/:id/assignments/:number/drops/:circuit"]

test "an outsider can't tell that an exercise exists" with scenarios {
  set_time_limit(5m)

  two_worlds.run(with_server, worlds => {
    (ann, tom, bob) = (sign_up("ann"), sign_up("tom"), sign_up("bob"))
    expect bob.put("{create_exercise(bob)}/trainees/tom", "").status() == 204
    created = worlds.secretly(owner: ann, outsiders: [bob, anonymous()], () => {
      reply = ann.post("/exercises", drill)
      path = "/exercises/{reply.text_at("id")}"
      enter(ann, path, small_day)
      expect ann.put("{path}/trainees/tom", "").status() == 204
      fly_and_close(ann, tom, path)
      reply
    })

    pry(bob, "/exercises/{created.text_at("id")}")
  }, except: pried_only)
}

test "a dismissed trainee can't tell what has happened since" with scenarios {
  set_time_limit(5m)

  two_worlds.run(with_server, worlds => {
    ann = sign_up("ann")
    path = create_exercise(ann)
    enter(ann, path, small_day)
    (tom, una) = (enroll(ann, path, "tom"), enroll(ann, path, "una"))
    expect una.put("{path}/assignments/1/claim", "").status() == 200
    expect ann.delete("{path}/trainees/una").status() == 204
    _ = worlds.secretly(owner: ann, outsiders: [una], () => {
      fly_and_close(ann, tom, path)
      ann.get(path)
    })

    pry(una, path)
  }, except: pried_only)
}

test "an urgent fire that can't keep its pace takes the water that two fires shared"
    with scenarios {
  scarce = Day { sources: [with_limit(reservoir, 1)], fleet: 8, fires: [fire, village] }
  on_day(scarce, (path, ann) => {
    (urgency, shared) = ("{path}/fires/Village/urgency", ann.get("{path}/gaps"))
    expect ann.get("{path}/assignments").int_at("assignments.size") == 69
    expect (shared.int_at("fires.0.drops"), shared.int_at("fires.1.drops")) == (70, 68)

    expect ann.put(urgency, "").status() == 204
    marked = ann.get("{path}/gaps")
    expect ann.get("{path}/assignments").int_at("assignments.size") == 14
    expect (marked.int_at("fires.0.drops"), marked.int_at("fires.1.drops")) == (9, 94)
    expect serta_gaps(ann, path)[0] == "10:00-12:25"

    expect ann.delete(urgency).status() == 204 and ann.get("{path}/gaps").body == shared.body
  })
}
