// Putting a fire out.
import server/scenarios
import ./reading { board_and_gaps, landing, nobody, stops_of }
import ./setup { fire_called, send_to, serta, set_clock, with_new_fire }

test "putting a fire out sends its flights home, withdraws its claims, and replans" with scenarios {
  with_new_fire((path, ann, tom) => {
    out = "{path}/fires/{serta}/out"
    expect tom.put(out, "").status() == 403
    expect ann.put("{path}/fires/Nowhere/out", "").status() == 404
    expect ann.put(out, "").body == `{"diverted":[1,2],"withdrawn":[3]}`
    expect landing(tom.get("{path}/assignments/1")) == "Proença at 10:37 after 3"
    expect landing(tom.get("{path}/assignments/2")) == "Proença at 10:36 after 2"
    expect tom.get("{path}/assignments/3").status() == 410

    gaps = tom.get("{path}/gaps")
    expect gaps.int_at("fires.0.drops") == 5
    expect gaps.json_at("fires.0.gaps") == `[{"from":"10:00","until":"10:12","minutes":12}]`
    expect gaps.text_at("fires.1.gaps.0.until") <= "10:46"

    before = board_and_gaps(tom, path)
    expect send_to(ann, path, 1, "Sertã").status() == 200 and board_and_gaps(tom, path) == before
    expect set_clock(ann, path, "10:35") == 200 and ann.put(out, "").body == nobody
    expect tom.get("{path}/scenario").text_at("fires.0.ends") == "10:30"
  })
}

test "a drop in the minute that its fire is put out stands, and can be reported later"
    with scenarios {
  with_new_fire((path, ann, tom) => {
    expect set_clock(ann, path, "10:36") == 200
      and ann.put("{path}/fires/{serta}/out", "").status() == 200
    expect set_clock(ann, path, "11:00") == 200
    expect tom.put("{path}/assignments/1/drops/4", "").int_at("drops_reported") == 4
    expect tom.put("{path}/assignments/1/drops/5", "").status() == 404
    expect tom.get("{path}/gaps").int_at("fires.0.drops") == 6
  })
}

test "a fire that hasn't started is called off" with scenarios {
  with_new_fire((path, ann, _) => {
    later = fire_called("Third").replace("}", `,"starts":"14:00"}`)
    expect ann.post("{path}/fires", later).status() == 201
    expect ann.get("{path}/assignments").contains("Third")
    expect send_to(ann, path, 1, "Third").text_at("error") == "not_burning"
    expect ann.put("{path}/fires/third/out", "").body == nobody

    entered = ann.get("{path}/scenario")
    expect entered.text_at("fires.2.starts") == "10:30"
      and entered.text_at("fires.2.ends") == "10:30"
    expect ann.get("{path}/gaps").json_at("fires.2.gaps") == "[]"
    expect not ann.get("{path}/assignments").contains("Third")
  })
}

test "a flight that has left a fire is left alone when that's put out, and can't go back"
    with scenarios {
  with_new_fire((path, ann, tom) => {
    sent = send_to(ann, path, 1, "Village")
    expect ann.put("{path}/fires/{serta}/out", "").body == `{"diverted":[2],"withdrawn":[3]}`
    expect stops_of(tom.get("{path}/assignments/1")) == stops_of(sent)
    expect send_to(ann, path, 1, "Sertã").text_at("error") == "not_burning"
  })
}
