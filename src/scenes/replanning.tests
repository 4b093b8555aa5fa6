// A command doesn't spoil a good plan by planning again when it needn't.
import server/scenarios { TestClient }
import /src/samples { at, lapses }
import ./reading { assignment_paths, gaps_in, nobody, stops_of, whole_exercise }
import ./setup { Day, end_duty, enroll, fire_boss, on_day }

// Neither fire has a lapse from 10:15 until 19:00, nor a gap between two of its drops.
fn expect_good_plan(client: TestClient, path: Str) {
  report = client.get("{path}/gaps")
  for fire in 0..2 {
    gaps = gaps_in(report, fire)
    expect lapses(gaps, at("10:15"), at("19:00")) == []
    expect gaps.all(gap => gap.from == at("10:00") or gap.until == at("20:30"))
  }
}

// Runs a scene on a day whose two fires keep their pace, and whose first two flights are claimed.
// Planned afresh around those, it would lose the pace all day.
fn with_lucky_plan(scene: fn(Str, TestClient)) {
  lucky = Day {
    bases: [`{"name":"Proença","lat":39.53,"lon":-7.97}`],
    sources: [`{"name":"W","lat":39.69,"lon":-8.06,"suits":["light_amphibian"],"limit":3}`],
    fleet: 8,
    fires: [
      `{"name":"Slow","lat":39.71,"lon":-7.93,"limit":2,"drop_every_minutes":45}`,
      `{"name":"Fast","lat":39.77,"lon":-8.03,"limit":3,"drop_every_minutes":3}`,
    ],
  }

  on_day(lucky, (path, ann) => {
    offers = assignment_paths(ann, path)
    for i, name in ["tom", "una"] {
      expect enroll(ann, path, name).put("{offers[i]}/claim", "").text_at("takes_off") == "10:00"
    }

    expect_good_plan(ann, path)
    scene(path, ann)
  })
}

test "a command that's repeated changes nothing, not even an offer's number" with scenarios {
  with_lucky_plan((path, ann) => {
    (closure, urgency) = ("{path}/sources/W/closure", "{path}/fires/Slow/urgency")
    var before = whole_exercise(ann, path)
    expect ann.delete(closure).status() == 204 and ann.delete(urgency).status() == 204
    expect whole_exercise(ann, path) == before

    expect ann.put(urgency, "").status() == 204
    before = whole_exercise(ann, path)
    expect ann.put(urgency, "").status() == 204 and whole_exercise(ann, path) == before

    expect ann.put(closure, "").status() == 200
    before = whole_exercise(ann, path)
    expect ann.put(closure, "").body == nobody and whole_exercise(ann, path) == before
  })
}

test "a crew that stays on, a new aircraft or a mark doesn't lose a pace that was kept"
    with scenarios {
  with_lucky_plan((path, ann) => {
    first_two = assignment_paths(ann, path)[..2]
    timetables = first_two.map(it => stops_of(ann.get(it)))
    for step in 0..3 {
      reply = match step {
        0 => end_duty(ann, path, "A1", "21:00")
        1 => ann.post("{path}/aircraft", fire_boss("A9"))
        else => ann.put("{path}/fires/Slow/urgency", "")
      }

      expect reply.status() == [200, 201, 204][step]
      expect_good_plan(ann, path)
      for i, assignment in first_two {
        claimed = ann.get(assignment)
        expect claimed.text_at("status") == "claimed" and stops_of(claimed) == timetables[i]
      }
    }
  })
}
