// Logging in and out, and closing an account.
import server/scenarios { anonymous, as_user, becomes_true, day, wait }
import /src/main { with_server }
import ./setup { create_exercise, enroll, sign_up }

test "logging out ends a session, and only the right password starts another" with scenarios {
  with_server(() => {
    ann = sign_up("ann")
    path = create_exercise(ann)
    expect ann.post("/logout", "").status() == 204 and ann.get("/exercises").status() == 401
    expect anonymous().post("/login", "name=ann&password=wrong+password", :form).status() == 401

    login = anonymous().post("/login", "name=ann&password=ann+password", :form)
    listed = as_user("ann").with_login(login).get("/exercises")
    expect "/exercises/{listed.text_at("exercises.0.id")}" == path
  })
}

test "closing an account deletes its own exercises, and leaves the others" with scenarios {
  with_server(() => {
    ann = sign_up("ann")
    anns = create_exercise(ann)
    tom = enroll(ann, anns, "tom")
    toms = create_exercise(tom)
    expect tom.put("{toms}/trainees/ann", "").status() == 204

    expect tom.delete("/me").status() == 204
    expect becomes_true(10s, () => ann.get(toms).status() == 404)
    expect ann.get(anns).json_at("trainees") == "[]"
  })
}

test "an old session needs the password to delete the account" with scenarios {
  with_server(() => {
    ann = sign_up("ann")
    wait(day)
    expect ann.delete("/me").status() == 403
    expect ann.call("DELETE", "/me", `{"password":"ann password"}`).status() == 204
  })
}
