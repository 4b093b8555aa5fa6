// Marking a fire urgent, and unmarking it.
import server/scenarios { Reply, TestClient }
import /src/clock { Span }
import /src/samples { at, lapses }
import ./reading { board_and_gaps, flights_of, gaps_beginning, gaps_in, serta_gaps, stops_of }
import ./setup {
  Day, fire, on_day, on_example_day, reservoir, river, serta, village, with_limit, with_new_fire,
}

// A fire's lapses from its first drop until 19:00, when the crews begin to leave.
fn lapses_until_seven(report: Reply, index: Size) -> List<Span> {
  gaps = gaps_in(report, index)
  lapses(gaps, gaps[0].until, at("19:00"))
}

// The gaps over one of the example day's fires, worked out from what pilots are shown.
fn gaps_in_timetables(client: TestClient, path: Str, name: Str) -> List<Text> {
  var times: List<Text> = ["10:00", "20:30"]
  for stop in flights_of(client, path).flat_map(stops_of) {
    if stop.starts_with("drop") and stop.contains(name) { times.push(stop.last_bytes(5)) }
  }

  times.sort()
  var gaps = List<Text>()
  for i in 1..times.size {
    if at(times[i]) - at(times[i - 1]) > 4 { gaps.push("{times[i - 1]}-{times[i]}") }
  }

  gaps
}

test "an urgent fire comes first in the offers, until it's unmarked" with scenarios {
  on_example_day((path, ann) => {
    expect ann.post("{path}/fires", village).json_at("urgent") == "false"
    (urgency, before) = ("{path}/fires/Village/urgency", ann.get("{path}/gaps"))
    expect lapses_until_seven(before, 1).size == 82

    expect ann.put(urgency, "").status() == 204
    (entered, gaps) = (ann.get("{path}/scenario"), ann.get("{path}/gaps"))
    expect entered.json_at("fires.0.urgent") == "false"
      and entered.json_at("fires.1.urgent") == "true"
    expect lapses_until_seven(gaps, 1) == [] and gaps.text_at("fires.1.gaps.0.until") <= "10:16"
    expect gaps_beginning(gaps, 0, "10:00", "20:30") == gaps_in_timetables(ann, path, "Sertã")

    expect ann.delete(urgency).status() == 204 and ann.get("{path}/gaps").body == before.body
    expect ann.get("{path}/scenario").json_at("fires.1.urgent") == "false"
  })
}

test "an urgent fire that can't keep its pace takes the water that two fires shared"
    with scenarios {
  scarce = Day { sources: [with_limit(reservoir, 1)], fleet: 8, fires: [fire, village] }
  on_day(scarce, (path, ann) => {
    (urgency, shared) = ("{path}/fires/Village/urgency", ann.get("{path}/gaps"))
    expect ann.get("{path}/assignments").int_at("assignments.size") == 69
    expect (shared.int_at("fires.0.drops"), shared.int_at("fires.1.drops")) == (70, 68)

    expect ann.put(urgency, "").status() == 204
    marked = ann.get("{path}/gaps")
    expect ann.get("{path}/assignments").int_at("assignments.size") == 14
    expect (marked.int_at("fires.0.drops"), marked.int_at("fires.1.drops")) == (9, 94)
    expect serta_gaps(ann, path)[0] == "10:00-12:25"

    expect ann.delete(urgency).status() == 204 and ann.get("{path}/gaps").body == shared.body
  })
}

test "six aircraft keep the pace of both fires, whichever are urgent" with scenarios {
  sources = [reservoir, river].map(source => with_limit(source, 6))
  on_day(Day { sources, fleet: 6, fires: [with_limit(fire, 6), village] }, (path, ann) => {
    for name in [serta, "Village"] {
      if each(false, true) {
        expect ann.put("{path}/fires/{name}/urgency", "").status() == 204
      }
    }

    for index in 0..2 {
      expect lapses_until_seven(ann.get("{path}/gaps"), index) == []
    }
  })
}

test "only the instructor marks a fire, and no claim changes" with scenarios {
  with_new_fire((path, ann, tom) => {
    (urgency, board) = ("{path}/fires/Village/urgency", board_and_gaps(tom, path))
    expect tom.put(urgency, "").status() == 403 and tom.delete(urgency).status() == 403
    nowhere = "{path}/fires/Nowhere/urgency"
    expect ann.put(nowhere, "").status() == 404 and ann.delete(nowhere).status() == 404
    expect board_and_gaps(tom, path) == board

    before = [1, 2, 3].map(number => stops_of(tom.get("{path}/assignments/{number}")))
    expect ann.put(urgency, "").status() == 204
    expect [1, 2, 3].map(number => stops_of(tom.get("{path}/assignments/{number}"))) == before
  })
}
