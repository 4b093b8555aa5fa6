// The routes that are used while an exercise runs: the instructor moves the clock and commands
// the fleet, and pilots claim assignments and report drops.
import error
import json { Json }
import server/http { Request, Response, SignedIn, WithSlashes }
import server/saved_state { Tx }
import server/verbs { Verbs }
import ./access
import ./board
import ./clock { ClockTime }
import ./exercise { AffectedClaims, Exercise }
import ./scenario { Name }
import ./scenario_routes { aircraft_entry }

pub fn add_routes(edit router: http.Router<Text>) {
  router.write("PUT /exercises/:id/clock", set_clock)
  router.write("PUT /exercises/:id/sources/:source*/closure", close_source)
  router.write("DELETE /exercises/:id/sources/:source*/closure", reopen_source)
  router.write("PUT /exercises/:id/fires/:fire*/urgency", mark_urgent)
  router.write("DELETE /exercises/:id/fires/:fire*/urgency", unmark_urgent)
  router.write("PUT /exercises/:id/fires/:fire*/out", put_out)
  router.write("PUT /exercises/:id/aircraft/:aircraft*/duty", set_duty)
  router.write("PUT /exercises/:id/assignments/:number/fire", redirect)
  router.write("PUT /exercises/:id/assignments/:number/claim", claim_assignment)
  router.write("DELETE /exercises/:id/assignments/:number/claim", release)
  router.write("PUT /exercises/:id/assignments/:number/drops/:circuit", report_drop)
}

// Returns the index of the source, fire or aircraft that a path names, or fails with 404.
fn find_in_path<T>(items: [T], name: WithSlashes, name_of: fn(T) -> Text) -> Size {
  error.found(scenario.find_named(items, name.text, name_of))
}

data ClockSetting is Json { now: ClockTime }

fn set_clock(caller: SignedIn<Text>, request: Request, id: Str, setting: ClockSetting) -> Response {
  access.as_instructor(request, caller, id, (exercise, _) => {
    exercise.advance_to(setting.now.minute)
    http.json_of(200, setting)
  })
}

data AffectedView is Json { diverted: List<Int>, withdrawn: List<Int> }

fn show_affected(claims: AffectedClaims) -> Response {
  http.json_of(200, AffectedView { diverted: claims.diverted, withdrawn: claims.withdrawn })
}

fn close_source(
  caller: SignedIn<Text>,
  request: Request,
  id: Str,
  source: WithSlashes,
) -> Response {
  access.as_instructor(request, caller, id, (exercise, _) => {
    index = find_in_path(exercise.scenario.sources, source, it => it.name)
    show_affected(exercise.close_source(index))
  })
}

fn reopen_source(
  caller: SignedIn<Text>,
  request: Request,
  id: Str,
  source: WithSlashes,
) -> Response {
  access.as_instructor(request, caller, id, (exercise, _) => {
    index = find_in_path(exercise.scenario.sources, source, it => it.name)
    exercise.edit_scenario(it => it.sources[index].closed_at = none)
    http.empty(204)
  })
}

fn mark_urgent(caller: SignedIn<Text>, request: Request, id: Str, fire: WithSlashes) -> Response {
  set_urgency(caller, request, id, fire, true)
}

fn unmark_urgent(caller: SignedIn<Text>, request: Request, id: Str, fire: WithSlashes) -> Response {
  set_urgency(caller, request, id, fire, false)
}

fn set_urgency(
  caller: SignedIn<Text>,
  request: Request,
  id: Str,
  fire: WithSlashes,
  is_urgent: Bool,
) -> Response {
  access.as_instructor(request, caller, id, (exercise, _) => {
    index = find_in_path(exercise.scenario.fires, fire, it => it.name)
    exercise.edit_scenario(it => it.fires[index].is_urgent = is_urgent)
    http.empty(204)
  })
}

fn put_out(caller: SignedIn<Text>, request: Request, id: Str, fire: WithSlashes) -> Response {
  access.as_instructor(request, caller, id, (exercise, _) => {
    index = find_in_path(exercise.scenario.fires, fire, it => it.name)
    show_affected(exercise.put_out(index))
  })
}

data Duty is Json { duty_ends: ClockTime }

fn set_duty(
  caller: SignedIn<Text>,
  request: Request,
  id: Str,
  aircraft: WithSlashes,
  duty: Duty,
) -> Response {
  access.as_instructor(request, caller, id, (exercise, _) => {
    index = find_in_path(exercise.scenario.aircraft, aircraft, it => it.name)
    exercise.set_duty_end(index, duty.duty_ends.minute)
    http.json_of(200, aircraft_entry(exercise.scenario.aircraft[index], exercise.scenario.bases))
  })
}

data Redirection is Json { fire: Name }

fn redirect(
  caller: SignedIn<Text>,
  request: Request,
  id: Str,
  number: Int,
  to: Redirection,
) -> Response {
  access.as_instructor(request, caller, id, (exercise, tx) => {
    _ = exercise.find(number)  // A mistake in the path is told before one in the body.
    fire = scenario.find_named(exercise.scenario.fires, to.fire, it => it.name)
    exercise.redirect(number, error.check_field("fire", fire, "isn't a fire of this exercise"))
    show_assignment(exercise, number, tx)
  })
}

fn claim_assignment(caller: SignedIn<Text>, request: Request, id: Str, number: Int) -> Response {
  access.as_trainee(request, caller, id, (exercise, tx) => {
    exercise.claim_for(tx.user_id, number)
    show_assignment(exercise, number, tx)
  })
}

fn release(caller: SignedIn<Text>, request: Request, id: Str, number: Int) -> Response {
  access.as_trainee(request, caller, id, (exercise, tx) => {
    exercise.release(tx.user_id, number)
    http.empty(204)
  })
}

fn report_drop(
  caller: SignedIn<Text>,
  request: Request,
  id: Str,
  number: Int,
  circuit: Int,
) -> Response {
  access.as_trainee(request, caller, id, (exercise, tx) => {
    exercise.report_drop(tx.user_id, number, circuit)
    show_assignment(exercise, number, tx)
  })
}

fn show_assignment(exercise: Exercise, number: Int, tx: Tx) -> Response {
  http.json_of(200, board.details(exercise, number, tx.members))
}
