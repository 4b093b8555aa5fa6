// Entering a scenario, and the offers and gaps that come of it.
import server/scenarios { kill, start }
import ./setup { Day, cabril_day, enroll, fire, fire_boss, on_day, reservoir }

test "the scenario reads back after a crash, with its defaults" with scenarios {
  on_day(cabril_day, (path, ann) => {
    kill()
    start([])

    entered = ann.get("{path}/scenario")
    expect entered.json_at("sources.0") == reservoir
    expect entered.json_at("aircraft.2") == fire_boss("A3")
    expect entered.int_at("bases.0.suits.size") == 3
    expect entered.text_at("fires.0.starts") == "10:00"
      and entered.text_at("fires.0.ends") == "20:30"
  })
}

test "entries that make no sense are refused" with scenarios {
  on_day(cabril_day, (path, ann) => {
    helipad = `{"name":"Helipad","lat":39.8,"lon":-8,"suits":["helicopter"]}`
    expect enroll(ann, path, "tom").post("{path}/bases", helipad).status() == 403
    expect ann.post("{path}/bases", helipad).status() == 201
    expect ann.post("{path}/fires", fire.replace("Sertã", "SERTÃ")).status() == 409
    expect ann.post("{path}/fires", fire.replace("39.83", "91")).status() == 400
    expect ann.post("{path}/fires", fire.replace("}", `,"ends":"09:00"}`)).status() == 400
    expect ann.post("{path}/sources", reservoir.replace(`"light_amphibian"`, "")).status() == 400

    mistakes = [("Proença", "Faro"), ("Proença", "Helipad"), ("180", "30"), ("20:00", "08:00")]
    for (good, bad) in mistakes {
      expect ann.post("{path}/aircraft", fire_boss("A4").replace(good, bad)).status() == 400
    }
  })
}

test "three aircraft keep the pace from their first drop until their duty ends" with scenarios {
  on_day(cabril_day, (path, ann) => {
    // The water is 7 minutes from the base, and the fire is 3 from the water and 6 from the base.
    offers = ann.get("{path}/assignments")
    first = ann.get("{path}/assignments/{offers.int_at("assignments.0.number")}")
    expect first.text_at("takes_off") == "10:00" and first.json_at("sources") == `["Cabril"]`
    expect first.int_at("circuits") == 17 and first.text_at("lands") == "12:26"
    expect first.json_at("minutes_left_on_landing") == `{"fuel":34,"duty":454,"daylight":484}`
    expect first.text_at("timetable.1.leaves") == "10:12"
    expect first.json_at("refuels_early") == "false"
    expect offers.json_at("assignments.1.refuels_early") == "true"

    gaps = ann.get("{path}/gaps")
    expect gaps.int_at("fires.0.gaps.size") == 2
    expect gaps.json_at("fires.0.gaps.0") == `{"from":"10:00","until":"10:12","minutes":12}`
    expect gaps.json_at("fires.0.gaps.1") == `{"from":"19:24","until":"20:30","minutes":66}`
  })
}

test "the example day with a drop every 7 minutes has gaps only at its two ends" with scenarios {
  on_day(Day { fires: [fire.replace(":4}", ":7}")] }, (path, ann) => {
    gaps = ann.get("{path}/gaps")
    expect gaps.int_at("fires.0.gaps.size") == 2
    expect gaps.json_at("fires.0.gaps.0") == `{"from":"10:00","until":"10:12","minutes":12}`
    expect gaps.text_at("fires.0.gaps.1.from") >= "19:00"
    expect gaps.text_at("fires.0.gaps.1.until") == "20:30"
  })
}

test "an offer keeps its number until the plan changes it" with scenarios {
  on_day(cabril_day, (path, ann) => {
    before = ann.get("{path}/assignments")
    expect ann.post("{path}/bases", `{"name":"Faro","lat":37.01,"lon":-7.97}`).status() == 201
    expect ann.get("{path}/assignments").body == before.body

    nearer = reservoir.replace("Cabril", "Zêzere").replace("39.93", "39.85")
    expect ann.post("{path}/sources", nearer).status() == 201
    expect ann.get("{path}/assignments/{before.int_at("assignments.0.number")}").status() == 410
    expect ann.get("{path}/assignments/9999").status() == 404
  })
}
