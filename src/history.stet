// What a change may do to a claimed assignment and to what has already happened, and what a trainee
// may change. The store checks these of every change.
import ./exercise { Assignment, Exercise }
import ./flight { Flight }

// The clock doesn't go back, and each claimed assignment is still there unless it was withdrawn.
pub fn is_kept(before: Exercise, after: Exercise) -> Bool {
  after.now >= before.now and before.assignments.all(was => {
    was.pilot is none
      or after.assignments.any(
        now => now.number == was.number and may_become(before, after, was, now)
      )
      or may_be_withdrawn(before, after, was)
  })
}

// No report is lost. Until takeoff a claim may be given back, but its timetable is fixed. After
// that it keeps its pilot, and the part that's still to be flown changes only if it loses a place
// or is redirected.
pub fn may_become(before: Exercise, after: Exercise, was: Assignment, now: Assignment) -> Bool {
  is_unchanged = now.flight == was.flight
  was.reported.all(drop => now.reported.has(drop))
    and if was.flight.takes_off >= before.now {
      is_unchanged
    } else {
      now.pilot == was.pilot
        and (is_unchanged
          or (has_cause(before, after, was.flight, now.flight)
            and now.flight.carries_on(was.flight, before.now)))
    }
}

// A flight is redirected only to a fire that's burning, and that it will drop on.
pub fn has_cause(before: Exercise, after: Exercise, was: Flight, now: Flight) -> Bool {
  if now.fire == was.fire { return loses_place(before, after, was) }
  fire = after.scenario.fires.get(now.fire) else return false
  fire.starts <= before.now < fire.ends and now.needs(:fire(now.fire), before.now)
}

// It hasn't taken off, and it loses a place, or else an earlier claim of its pilot's does.
pub fn may_be_withdrawn(before: Exercise, after: Exercise, was: Assignment) -> Bool {
  before.assignments.any(cause => {
    cause.pilot == was.pilot
      and before.now <= cause.flight.takes_off <= was.flight.takes_off
      and loses_place(before, after, cause.flight)
  })
}

// This change closes a source at which the flight has yet to fill, or puts out a fire on which it
// has yet to drop.
pub fn loses_place(before: Exercise, after: Exercise, flight: Flight) -> Bool {
  loses_source = any index, source in before.scenario.sources {
    source.closed_at is none
      and after.scenario.sources.get(index)?.closed_at is not none
      and flight.needs(:source(index), before.now)
  }

  loses_fire = any index, fire in before.scenario.fires {
    fire.ends > before.now
      and after.scenario.fires.get(index)?.ends == before.now
      and flight.needs(:fire(index), before.now)
  }

  loses_source or loses_fire
}

// A trainee may leave, and may change their own claims but not the timetables.
pub fn is_trainees_change(person: Str, before: Exercise, after: Exercise) -> Bool {
  (after.name, after.now) == (before.name, before.now)
    and after.scenario == before.scenario
    and before.trainees.has_all(after.trainees)
    and before.trainees.all(other => other == person or after.trainees.has(other))
    and before.assignments.size == after.assignments.size
    and every i, was in before.assignments { pilot_may_change(person, was, after.assignments[i]) }
}

fn pilot_may_change(person: Str, was: Assignment, now: Assignment) -> Bool {
  is_theirs = [was.pilot, now.pilot].all(pilot => pilot is none or pilot == person)
  was == now or (is_theirs and was.number == now.number and was.flight == now.flight)
}
