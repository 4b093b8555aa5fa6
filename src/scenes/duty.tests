// Changing when a crew's duty ends. In the example day, assignment 2 is A2's and lands at 11:42.
import tasks
import server/scenarios { kill, start }
import ./reading { assignment_of, flights_of, serta_gaps, whole_exercise }
import ./setup {
  at_half_past_ten, end_duty, enroll, fire_boss, on_example_day, set_clock, sign_up, with_class,
}

test "a crew that goes home early leaves gaps, until its duty is put back" with scenarios {
  on_example_day((path, ann) => {
    changed = end_duty(ann, path, "A3", "15:00")
    expect changed.status() == 200 and changed.body == fire_boss("A3").replace("20:00", "15:00")
    expect ann.get("{path}/scenario").json_at("aircraft.2") == changed.body
    expect ann.get("{path}/assignments").int_at("assignments.size") == 8
    [only] = flights_of(ann, path, "A3") else panic("A3 should have one offer")
    expect (only.text_at("takes_off"), only.text_at("lands")) == ("11:24", "13:50")
    expect only.int_at("minutes_left_on_landing.duty") == 70
    gaps = serta_gaps(ann, path)
    expect gaps.size == 20 and gaps[1] == "14:40-14:48"

    before = whole_exercise(ann, path)
    kill()
    start([])
    expect whole_exercise(ann, path) == before

    expect end_duty(ann, path, "A3", "20:00").status() == 200
    expect ann.get("{path}/assignments").int_at("assignments.size") == 10
    expect serta_gaps(ann, path) == ["10:00-10:12", "19:24-20:30"]
  })
}

test "crews that stay on fly until the last light" with scenarios {
  on_example_day((path, ann) => {
    fleet = ["A1", "A2", "A3"]
    for name in fleet { expect end_duty(ann, path, name, "21:00").status() == 200 }
    landings = fleet.flat_map(name => flights_of(ann, path, name).map(it => it.text_at("lands")))
    expect landings.max() == "19:58"
    expect serta_gaps(ann, path) == ["10:00-10:12", "19:52-20:30"]
  })
}

test "a duty may end at a time that the clock has passed" with scenarios {
  on_example_day((path, ann) => {
    expect end_duty(ann, path, "a3", "09:00").status() == 200
    expect flights_of(ann, path, "A3").is_empty() and serta_gaps(ann, path).size == 32
  })
}

test "claims stay as they are, but for their minutes of duty left" with scenarios {
  at_half_past_ten(claims: 2, (path, ann, _) => {
    before = [1, 2].map(number => ann.get("{path}/assignments/{number}"))
    expect end_duty(ann, path, "A2", "15:00").status() == 200
    expect ann.get("{path}/assignments/1").body == before[0].body

    second = ann.get("{path}/assignments/2")
    expect second.body == before[1].body.replace(`"duty":498`, `"duty":198`)
    expect second.text_at("lands") == "11:42" and second.json_at("diverted") == "false"
    expect second.int_at("minutes_left_on_landing.duty") == 198
    expect flights_of(ann, path, "A2").all(it => it.text_at("lands") <= "14:30")
  })
}

test "a duty can't end so soon that a flight, in the air or landed, loses its reserve"
    with scenarios {
  at_half_past_ten(claims: 2, (path, ann, _) => {
    expect set_clock(ann, path, each("10:30", "11:42", "16:00")) == 200
    before = whole_exercise(ann, path)
    for time in ["09:00", "11:00", "11:42", "12:11"] {
      refused = end_duty(ann, path, "A2", time)
      expect refused.status() == 409 and refused.text_at("error") == "duty_too_short"
      expect refused.text_at("message").starts_with("assignment 2 ")
    }

    expect end_duty(ann, path, "A2", "08:00").status() == 400
    expect whole_exercise(ann, path) == before
    expect end_duty(ann, path, "A2", "12:12").status() == 200
    expect ann.get("{path}/assignments/2").int_at("minutes_left_on_landing.duty") == 30
  })
}

test "a claim that hasn't taken off holds its crew too, until it's given back" with scenarios {
  at_half_past_ten(claims: 2, (path, ann, pilots) => {
    una = pilots[1]
    next = assignment_of(una, path, "A2", 1)
    number = una.put("{next}/claim", "").int_at("number")
    for time in ["12:11", "12:12"] {
      expect end_duty(ann, path, "A2", time).text_at("message").starts_with("assignment {number} ")
    }

    expect una.delete("{next}/claim").status() == 204
    expect end_duty(ann, path, "A2", "12:12").status() == 200 and una.get(next).status() == 410
  })
}

test "a change of duty that's refused, or that names the present time, changes nothing"
    with scenarios {
  on_example_day((path, ann) => {
    (tom, bob) = (enroll(ann, path, "tom"), sign_up("bob"))
    before = whole_exercise(ann, path)
    expect end_duty(ann, path, "A1", "20:00").body == fire_boss("A1")
    for time in ["07:59", "08:00", "24:00", "9:00"] {
      expect end_duty(ann, path, "A1", time).status() == 400
    }

    expect ann.put("{path}/aircraft/A1/duty", `{}`).status() == 400
    expect end_duty(ann, path, "A9", "15:00").status() == 404
    expect end_duty(tom, path, "A1", "15:00").status() == 403
    expect end_duty(bob, path, "A1", "15:00").status() == 404
    expect whole_exercise(ann, path) == before
  })
}

test "of a claim and an end of duty that's too soon for it, sent at once, one is refused"
    with scenarios {
  with_class((path, ann, tom, _) => {
    first = assignment_of(tom, path, "A1")
    (claimed, changed) = simulate(
      only: [],
      () => tasks.all(() => tom.put("{first}/claim", ""), () => end_duty(ann, path, "A1", "12:00")),
    )

    ends = ann.get("{path}/scenario").text_at("aircraft.0.duty_ends")
    expect (claimed.status(), changed.status(), ends) is (200, 409, "20:00") | (410, 200, "12:00")
    expect flights_of(ann, path, "A1").all(it => it.int_at("minutes_left_on_landing.duty") >= 30)
  })
}

test "whatever fails, a change of duty is saved whole or not at all, and can be sent again"
    with scenarios {
  on_example_day((path, ann) => {
    before = whole_exercise(ann, path)
    changed = simulate(() => end_duty(ann, path, "A3", "15:00"))
    after = whole_exercise(ann, path)
    expect end_duty(ann, path, "A3", "15:00").status() == 200 and serta_gaps(ann, path).size == 20
    if after == before {
      expect changed.end is not :status(200)
    } else {
      expect after == whole_exercise(ann, path)

      // The store answers 500 when a save is cut short, since it can't tell what reached the disk.
      if changed.end is :status(status) { expect status is 200 | 500 }
    }
  })
}
