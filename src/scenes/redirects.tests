// Sending a flight in the air to another fire.
import tasks
import server/scenarios { kill, start }
import /src/clock { ClockTime }
import /src/samples { at }
import ./reading { board_and_gaps, gaps_beginning, landing, stops_of }
import ./setup { send_to, set_clock, village, with_limit, with_new_fire }

const small_village = with_limit(village, 1)

// The stops of regular circuits at Village, the first of which has this number.
fn circuits(source: Str, number: Int, first_drop: Str, last_drop: Str, period: Int) -> List<Text> {
  var stops = List<Text>()
  for drop in at(first_drop)..=at(last_drop) by period {
    filled = drop - period / 2
    stops.push("fill {source} {ClockTime(filled - 1)}-{ClockTime(filled)}")
    stops.push("drop {number + stops.size / 2} Village {ClockTime(drop)}")
  }

  stops
}

test "an empty aircraft that's redirected fills first, and keeps what it has flown" with scenarios {
  with_new_fire((path, ann, tom) => {
    before = [1, 2, 3].map(number => tom.get("{path}/assignments/{number}"))
    sent = send_to(ann, path, 1, "Village")
    expect sent.status() == 200 and sent.body == tom.get("{path}/assignments/1").body
    expect (sent.text_at("fire"), sent.text_at("pilot")) == ("Village", "tom")
    expect sent.json_at("diverted") == "true" and landing(sent) == "Proença at 12:24 after 21"
    expect stops_of(sent)[6..] == ["turn 10:30"] + circuits("Cabril", 4, "10:35", "12:17", 6)
    for i in 0..6 {
      expect sent.json_at("timetable.{i}") == before[0].json_at("timetable.{i}")
    }

    expect stops_of(sent)[5] == "drop 3 Sertã 10:28" and sent.int_at("drops_reported") == 3

    gaps = tom.get("{path}/gaps")
    expect gaps_beginning(gaps, 1, "10:00", "10:34") == ["10:30-10:35"]
    expect gaps_beginning(gaps, 0, "10:12", "10:31") == []
    for number in [2, 3] {
      expect stops_of(tom.get("{path}/assignments/{number}")) == stops_of(before[number - 1])
    }
  })
}

test "a loaded aircraft that's redirected takes its water straight to the new fire" with scenarios {
  with_new_fire((path, ann, tom) => {
    sent = send_to(ann, path, 2, "village")
    expect stops_of(sent)[4..7] == ["fill Cabril 10:27-10:28", "turn 10:30", "drop 3 Village 10:32"]
    expect stops_of(sent)[7..] == circuits("Cabril", 4, "10:38", "11:32", 6)
    expect landing(sent) == "Proença at 11:39 after 13"
    expect gaps_beginning(tom.get("{path}/gaps"), 0, "10:12", "10:35") == ["10:28-10:36"]
  })
}

test "a redirect that's refused, or that names the present fire, changes nothing" with scenarios {
  with_new_fire((path, ann, tom) => {
    expect send_to(ann, path, 2, "Village").status() == 200
    before = board_and_gaps(tom, path)
    for (number, code) in [(1, "cannot_serve"), (3, "not_airborne")] {
      refused = send_to(ann, path, number, "Village")
      expect refused.status() == 409 and refused.text_at("error") == code
    }

    expect send_to(ann, path, 3, "Sertã").text_at("error") == "not_airborne"
    for number in [1, 3] { expect send_to(ann, path, number, "Nowhere").status() == 400 }
    expect send_to(ann, path, 9_999, "Nowhere").status() == 404
    expect send_to(ann, path, 2, "Village").status() == 200
    expect send_to(tom, path, 1, "Village").status() == 403
    expect tom.put("{path}/fires/Village/out", "").status() == 403
    expect board_and_gaps(tom, path) == before
  }, new_fire: small_village)
}

test "of two flights redirected at once to a fire with room for one, one stays" with scenarios {
  with_new_fire((path, ann, _) => {
    statuses =
      simulate(only: [], () => tasks.map([1, 2], it => send_to(ann, path, it, "Village").status()))

    // If 1 is sent first, 2 still has time to drop its load before 1 arrives.
    circuits_of_2 = ann.get("{path}/assignments/2").int_at("circuits")
    expect (statuses[0], statuses[1], circuits_of_2) is (409, 200, 13) | (200, 200, 3)
  }, new_fire: small_village)
}

test "a redirected flight can be diverted by a closure, and is the same after a restart"
    with scenarios {
  with_new_fire((path, ann, tom) => {
    expect send_to(ann, path, 1, "Village").status() == 200 and set_clock(ann, path, "10:35") == 200
    expect ann.put("{path}/sources/Cabril/closure", "").status() == 200
    (diverted, board) = (tom.get("{path}/assignments/1"), board_and_gaps(tom, path))
    expect stops_of(diverted)[8..]
      == ["drop 4 Village 10:35"] + circuits("Rio Tejo", 5, "10:49", "12:13", 14)
    expect landing(diverted) == "Proença at 12:20 after 11"

    kill()
    start([])
    expect tom.get("{path}/assignments/1").body == diverted.body
      and board_and_gaps(tom, path) == board
  })
}
