// Whatever can be entered under a name can be found again by that name, in a path.
import json
import server/scenarios { anonymous, wait }
import /src/main { with_server }
import ./reading { serta_gaps, whole_exercise }
import ./setup {
  base, create_exercise, end_duty, fire_boss, fire_called, on_example_day, sign_up, source_called,
}

// Names that a path or an account may treat specially, with each piece at either end and inside.
fn odd_names() -> List<Text> {
  marks = [".", "..", "/", "/./", "/../", `\..\`, ";", "@", "@b.pt", "%2F", "?", "#", "+", " ", "ç"]
  controls = ["\t", "\n", "\u{0}", "\u{7f}", "\u{85}"]

  // Decoders and Unicode's own rules give these a meaning, or drop them.
  specials = ["\u{fffd}", "\u{feff}", "\u{ffff}", "\u{10ffff}", "\u{a0}", "\u{2028}", "\u{301}"]
  var names = List<Text>()
  for it in marks[..] + controls + specials { names.extend(["{it}", "a{it}", "{it}b", "c{it}d"]) }
  names
}

// The lists whose entries a command names in its path.
type Named = sources | fires | aircraft

fn Named.entry(self, name: Str) -> Text {
  match self {
    :sources => source_called(name)
    :fires => fire_called(name)
    :aircraft => fire_boss(name)
  }
}

test "any source, fire or aircraft that can be entered takes its commands by that name"
    with scenarios {
  list = each(Named.all)
  with_server(() => {
    ann = sign_up("ann")
    for name in odd_names() {
      path = create_exercise(ann)
      expect ann.post("{path}/bases", base).status() == 201
      entered = ann.post("{path}/{list.name}", list.entry(name))
      named = "{path}/{list.name}/{name.percent_encode()}"
      if entered.status() == 201 {
        match list {
          :sources => {
            expect ann.put("{named}/closure", "").status() == 200
            expect ann.delete("{named}/closure").status() == 204
          }
          :fires => {
            expect ann.put("{named}/urgency", "").status() == 204
            expect ann.put("{named}/out", "").status() == 200
          }
          :aircraft => {
            expect end_duty(ann, path, name, "15:00").body == entered.body.replace("20:00", "15:00")
          }
        }
      } else {
        expect entered.status() == 400
      }

      expect ann.delete(path).status() == 204  // There are more names than Ann may have exercises.
    }
  })
}

test "a name that no path can hold is refused, and changes nothing" with scenarios {
  on_example_day((path, ann) => {
    before = whole_exercise(ann, path)
    for list in Named.all {
      for name in ["Cabril\tnorte", "..", "\u{fffd}"] {
        expect ann.post("{path}/{list.name}", list.entry(name)).status() == 400
      }
    }

    expect whole_exercise(ann, path) == before
  })
}

test "a name may have a slash, a dot or U+FFFD in it" with scenarios {
  on_example_day((path, ann) => {
    expect ann.post("{path}/aircraft", fire_boss("Bravo 2/PT")).status() == 201
    expect end_duty(ann, path, "Bravo 2/PT", "15:00").status() == 200
    expect ann.get("{path}/scenario").text_at("aircraft.3.duty_ends") == "15:00"

    expect ann.post("{path}/sources", source_called("Sta. Luzia / Zêzere")).status() == 201
    expect ann.post("{path}/fires", fire_called("Sta. Luzia / Zêzere")).status() == 201
    expect ann.post("{path}/sources", source_called("Lago \u{fffd}")).status() == 201
    expect ann.put("{path}/sources/Lago%20%EF%BF%BD/closure", "").status() == 200
  })
}

test "a fire is found however its accent is typed, and keeps its name once it's out"
    with scenarios {
  on_example_day((path, ann) => {
    expect ann.put("{path}/fires/Serta%CC%83/out", "").status() == 200
    expect ann.get("{path}/assignments").int_at("assignments.size") == 0
    expect serta_gaps(ann, path) == []
    for name in ["Sertã", "Serta\u{303}"] {
      refused = ann.post("{path}/fires", fire_called(name))
      expect refused.status() == 409 and refused.text_at("error") == "name_taken"
    }
  })
}

test "whoever can join can be enrolled and dismissed by that name" with scenarios {
  with_server(() => {
    ann = sign_up("ann")
    path = create_exercise(ann)
    for name in odd_names() {
      wait(1h)  // Joining has a rate limit.
      login = json.object().put("name", name).put("password", "a long password").finish()
      joined = anonymous().post("/join", login)
      if joined.status() == 200 {
        trainee = "{path}/trainees/{name.percent_encode()}"
        expect ann.put(trainee, "").status() == 204 and ann.delete(trainee).status() == 204
      } else {
        expect joined.text_at("error") is "bad_name" | "name_taken"
      }
    }
  })
}

test "nobody joins by an email address only to find that they can't be enrolled" with scenarios {
  with_server(() => {
    joined = anonymous().post("/join", "name=tom%40example.pt&password=a+long+password", :form)
    expect joined.status() == 400 and joined.text_at("error") == "bad_name"
    expect anonymous()
        .post("/login", "name=tom%40example.pt&password=a+long+password", :form)
        .status()
      == 401
  })
}
