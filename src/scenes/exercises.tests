// Creating and listing exercises, and who is in them.
import server/scenarios { becomes_true, kill, start }
import /src/main { with_server }
import ./reading { assignment_of }
import ./setup { create_exercise, drill, enroll, fire, sign_up, with_class }

test "an exercise needs a day that makes sense" with scenarios {
  with_server(() => {
    ann = sign_up("ann")
    for (good, bad) in [("20:30", "06:30"), ("20:30", "25:00"), (":30,", ":-1,"), ("Drill", " ")] {
      expect ann.post("/exercises", drill.replace(good, bad)).status() == 400
    }
  })
}

test "the clock starts at sunrise unless it's set, and a fire starts no sooner" with scenarios {
  with_server(() => {
    ann = sign_up("ann")
    (setting, now) = each(("", "06:30"), (`,"now":"05:00"`, "05:00"))
    created = ann.post("/exercises", drill.replace(`,"now":"10:00"`, setting))
    path = "/exercises/{created.text_at("id")}"
    expect ann.get(path).text_at("now") == now

    entered = ann.post("{path}/fires", fire)
    expect (entered.text_at("starts"), entered.text_at("ends")) == ("06:30", "20:30")
    report = ann.get("{path}/gaps")
    expect report.int_at("fires.0.drops") == 0
    expect report.json_at("fires.0.gaps") == `[{"from":"06:30","until":"20:30","minutes":840}]`
  })
}

test "an exercise is saved once for each idempotency key, even across a crash" with scenarios {
  with_server(() => {
    ann = sign_up("ann").with_header("idempotency-key", "k")
    first = ann.post("/exercises", drill)
    expect first.status() == 201 and first.text_at("now") == "10:00"

    kill()
    start([])
    expect ann.post("/exercises", drill).text_at("id") == first.text_at("id")
  })
}

test "exercises are listed 50 at a time, and each just once" with scenarios {
  with_server(() => {
    ann = sign_up("ann")
    created = List.filled_by(51, _ => create_exercise(ann))
    first = ann.get("/exercises")
    second = ann.get("/exercises?from={first.text_at("next").percent_encode()}")
    expect first.int_at("exercises.size") == 50 and second.int_at("exercises.size") == 1
    expect not second.contains(`"next"`)

    listed = [first, second].flat_map(page => List.filled_by(page.int_at("exercises.size"), i => {
      "/exercises/{page.text_at("exercises.{i}.id")}"
    }))

    expect listed.sorted() == created.sorted()
  })
}

test "a trainee sees an exercise only while they're enrolled" with scenarios {
  with_server(() => {
    (ann, bo) = (sign_up("ann"), sign_up("bob"))
    path = create_exercise(ann)
    tom = enroll(ann, path, "tom")
    expect tom.get(path).json_at("trainees") == `["tom"]`
    expect tom.get("/exercises").text_at("exercises.0.name") == "Drill"
    expect bo.get(path).status() == 404 and bo.get("/exercises").int_at("exercises.size") == 0
    expect tom.put("{path}/trainees/bob", "").status() == 403 and tom.delete(path).status() == 403
    expect ann.put("{path}/trainees/nobody", "").status() == 404

    expect ann.delete("{path}/trainees/tom").status() == 204
    expect tom.get(path).status() == 404
    expect ann.delete(path).status() == 204 and ann.get(path).status() == 404
  })
}

test "someone who is no longer in an exercise can't have an old reply repeated" with scenarios {
  with_class((path, ann, tom, _) => {
    (claim_path, repeating) =
      ("{assignment_of(tom, path, "A1")}/claim", tom.with_header("idempotency-key", "k"))
    expect repeating.put(claim_path, "").contains("Cabril")
    expect ann.delete(each("{path}/trainees/tom", path, "/me")).status() == 204
    expect becomes_true(10s, () => tom.get(path).status() == 404)
    expect not repeating.put(claim_path, "").contains("Cabril")
  })
}
