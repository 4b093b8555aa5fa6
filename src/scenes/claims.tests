// Claiming assignments, flying them by the clock, and reporting their drops.
import tasks
import server/scenarios { becomes_true }
import ./reading { assignment_of }
import ./setup { enroll, on_example_day, set_clock, with_class }

test "a pilot claims one aircraft's flights, in order" with scenarios {
  with_class((path, _, tom, una) => {
    (first, second) = (assignment_of(tom, path, "A1"), assignment_of(tom, path, "A1", 1))
    expect tom.put("{second}/claim", "").text_at("error") == "out_of_order"
    expect tom.put("{first}/claim", "").text_at("pilot") == "tom"
    expect una.put("{first}/claim", "").text_at("error") == "taken"
    expect una.put("{second}/claim", "").text_at("error") == "aircraft_held"
    expect tom.put("{assignment_of(tom, path, "A2")}/claim", "").text_at("error") == "pilot_busy"
    expect tom.put("{second}/claim", "").text_at("status") == "claimed"

    expect una.delete("{first}/claim").status() == 403
    expect tom.delete("{first}/claim").status() == 204
    expect una.get(second).text_at("status") == "offered"
  })
}

test "when two pilots claim at once, one gets it" with scenarios {
  with_class((path, _, tom, una) => {
    first = assignment_of(tom, path, "A1")
    statuses =
      simulate(only: [], () => tasks.map([tom, una], it => it.put("{first}/claim", "").status()))
    expect statuses.sorted() == [200, 409]
    expect tom.get(first).text_at("pilot") == if statuses[0] == 200 { "tom" } else { "una" }
  })
}

test "as the clock moves, a claim flies and an unclaimed offer lapses" with scenarios {
  with_class((path, ann, tom, una) => {
    (toms, unclaimed) = (assignment_of(tom, path, "A1"), assignment_of(tom, path, "A2"))
    expect tom.put("{toms}/claim", "").status() == 200
    expect set_clock(tom, path, "10:30") == 403 and set_clock(ann, path, "10:30") == 200
    expect set_clock(ann, path, "10:29") == 409
    expect tom.get(toms).text_at("status") == "airborne"
    expect tom.delete("{toms}/claim").text_at("error") == "taken_off"
    expect una.put("{unclaimed}/claim", "").status() == 410

    expect set_clock(ann, path, "12:26") == 200 and tom.get(toms).text_at("status") == "landed"
    expect una.put("{assignment_of(una, path, "A1", 1)}/claim", "").status() == 200
  })
}

test "a drop that's past shows as a gap until its pilot reports it" with scenarios {
  with_class((path, ann, tom, una) => {
    (toms, unas) = (assignment_of(tom, path, "A1"), assignment_of(una, path, "A2"))
    expect tom.put("{toms}/claim", "").status() == 200
      and una.put("{unas}/claim", "").status() == 200
    expect tom.put("{toms}/drops/1", "").text_at("error") == "too_early"

    // Tom's drops are at 10:12 and 10:20, and Una's is at 10:16.
    expect set_clock(ann, path, "10:20") == 200
    expect ann.get("{path}/gaps").text_at("fires.0.gaps.0.until") == "10:20"
    for other in [una, ann] { expect other.put("{toms}/drops/1", "").status() == 403 }
    expect tom.put("{toms}/drops/0", "").status() == 404
      and tom.put("{toms}/drops/18", "").status() == 404
    for _ in 0..2 {
      expect tom.put("{toms}/drops/1", "").int_at("drops_reported") == 1
    }

    expect tom.get(toms).json_at("timetable.1.reported") == "true"
    expect tom.get(toms).int_at("timetable.3.circuit") == 2
    expect ann.get("{path}/gaps").json_at("fires.0.gaps.1")
      == `{"from":"10:12","until":"10:20","minutes":8}`

    expect una.put("{unas}/drops/1", "").status() == 200
    expect ann.get("{path}/gaps").text_at("fires.0.gaps.1.from") == "19:24"
  })
}

test "a dismissed trainee's claims are offered again" with scenarios {
  with_class((path, ann, tom, una) => {
    first = assignment_of(tom, path, "A1")
    expect tom.put("{first}/claim", "").status() == 200
    left = if each(true, false) { ann.delete("{path}/trainees/tom") } else { tom.delete("/me") }
    expect left.status() == 204
    expect becomes_true(10s, () => una.put("{first}/claim", "").status() == 200)
  })
}

test "a dismissed pilot's flight flies on, and its drops are still expected" with scenarios {
  on_example_day((path, ann) => {
    (first, rui) = ("{path}/assignments/1", enroll(ann, path, "rui"))
    expect rui.put("{first}/claim", "").status() == 200 and set_clock(ann, path, "10:05") == 200
    refused = rui.delete("{path}/trainees/rui")
    expect refused.status() == 403 and refused.text_at("error") == "not_instructor"

    before = ann.get("{path}/gaps")
    expect ann.delete("{path}/trainees/rui").status() == 204
    flight = ann.get(first)
    expect (flight.text_at("status"), flight.text_at("pilot")) == ("airborne", "rui")
    expect flight.int_at("circuits") == 17 and ann.get("{path}/gaps").body == before.body
  })
}

test "a pilot who was dismissed in the air can report once enrolled again" with scenarios {
  with_class((path, ann, tom, _) => {
    toms = assignment_of(tom, path, "A1")
    expect tom.put("{toms}/claim", "").status() == 200 and set_clock(ann, path, "10:12") == 200
    expect ann.delete("{path}/trainees/tom").status() == 204
    expect tom.put("{toms}/drops/1", "").status() == 404
      and ann.put("{toms}/drops/1", "").status() == 403
    expect ann.put("{path}/trainees/tom", "").status() == 204
    expect tom.put("{toms}/drops/1", "").int_at("drops_reported") == 1
  })
}
