// Closing and reopening a source.
import tasks
import server/scenarios
import ./reading { assignment_of, landing }
import ./setup { enroll, on_example_day, river, set_clock, with_class }

test "closing a source diverts those in the air, withdraws other claims, and replans"
    with scenarios {
  with_class((path, ann, tom, una) => {
    expect ann.post("{path}/sources", river).status() == 201
    (toms, toms_next) = (assignment_of(tom, path, "A1"), assignment_of(tom, path, "A1", 1))
    numbers = [toms, toms_next].map(it => tom.put("{it}/claim", "").int_at("number"))
    expect una.put("{assignment_of(una, path, "A2")}/claim", "").status() == 200
    expect set_clock(ann, path, "10:10") == 200
    expect tom.put("{path}/sources/Cabril/closure", "").status() == 403
    expect ann.put("{path}/sources/Alqueva/closure", "").status() == 404

    closure = ann.put("{path}/sources/cabril/closure", "")
    expect closure.int_at("diverted.size") == 2 and closure.int_at("diverted.0") == numbers[0]
    expect closure.json_at("withdrawn") == "[{numbers[1]}]" and tom.get(toms_next).status() == 410
    expect tom.get(toms).json_at("sources") == `["Cabril","Rio Tejo"]`
    expect tom.get(toms).json_at("diverted") == "true"
    expect una.get(assignment_of(una, path, "A2")).text_at("timetable.0.task") == "turn"
    expect una.get(assignment_of(una, path, "A3")).json_at("sources") == `["Rio Tejo"]`
    expect una.get("{path}/scenario").json_at("closed_sources")
      == `[{"name":"Cabril","since":"10:10"}]`

    // With no water left, nothing drops after the load that Tom has on board.
    expect ann.put("{path}/sources/Rio%20Tejo/closure", "").status() == 200
    expect ann.get("{path}/gaps").json_at("fires.0.gaps.1")
      == `{"from":"10:12","until":"20:30","minutes":618}`

    expect ann.delete("{path}/sources/Cabril/closure").status() == 204
    expect una.get(assignment_of(una, path, "A3")).json_at("sources") == `["Cabril"]`
  })
}

test "reopening water doesn't bring back a flight that was sent home" with scenarios {
  on_example_day((path, ann) => {
    first = "{path}/assignments/1"
    expect enroll(ann, path, "rui").put("{first}/claim", "").text_at("lands") == "12:26"
    expect set_clock(ann, path, "10:14") == 200
    for source in ["Cabril", "Rio%20Tejo"] {
      expect ann.put("{path}/sources/{source}/closure", "").body
        == `{"diverted":[1],"withdrawn":[]}`
    }

    expect ann.delete("{path}/sources/Cabril/closure").status() == 204
    expect landing(ann.get(first)) == "Proença at 10:21 after 1"
  })
}

test "a claim that races with a closure never ends up on the closed source" with scenarios {
  with_class((path, ann, tom, _) => {
    first = assignment_of(tom, path, "A1")
    (claimed, closure) = simulate(
      only: [],
      () => tasks.all(
        () => tom.put("{first}/claim", ""),
        () => ann.put("{path}/sources/Cabril/closure", ""),
      ),
    )

    expect claimed.status() == if closure.int_at("withdrawn.size") == 1 { 200 } else { 410 }
    expect tom.get("{path}/assignments").int_at("assignments.size") == 0
  })
}

// This runs many times, each with a crash, a power loss or a disk fault at a different point.
test "whatever fails, an acknowledged report is kept, and a closure is saved whole or not at all"
    with scenarios {
  with_class((path, ann, tom, _) => {
    toms = assignment_of(tom, path, "A1")
    expect tom.put("{toms}/claim", "").status() == 200 and set_clock(ann, path, "10:12") == 200
    (report, closure) = simulate(
      () => tasks.all(
        () => tom.put("{toms}/drops/1", ""),
        () => ann.put("{path}/sources/Cabril/closure", ""),
      )
    )

    is_closed = ann.get("{path}/scenario").int_at("closed_sources.size") == 1
    expect tom.get(toms).int_at("circuits") == if is_closed { 1 } else { 17 }
    if closure.end is :status(200) { expect is_closed }
    if report.end is :status(200) { expect tom.get(toms).int_at("drops_reported") == 1 }
  })
}
