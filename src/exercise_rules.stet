// The words that claims about an exercise use. None of this runs.
part of exercise

// A new exercise is sound, and each change is proved to keep it so.
pub spec fn Exercise.is_sound(self) -> Bool {
  rules.is_safe_plan(@scenario, flights_of(@assignments))
    and are_paired(@assignments, @now)
    and are_claimed_in_order(@assignments)
}

spec fn flights_of(assignments: [Assignment]) -> [Flight] { assignments.map(it => it.flight) }

// No claimed flight depends on an offer, so the offers can be dropped.
spec fn are_claimed_in_order(assignments: [Assignment]) -> Bool {
  every j, later in assignments {
    every i in 0..j {
      later.pilot is none
        or assignments[i].flight.aircraft != later.flight.aircraft
        or assignments[i].pilot is not none
    }
  }
}

// It has been claimed, and is yet to take off or to land.
spec fn Assignment.is_held(self, now: Int) -> Bool {
  @pilot is not none and (now <= @flight.takes_off or now < @flight.lands)
}

// A pilot has one aircraft at a time, and an aircraft has one pilot.
spec fn are_paired(assignments: [Assignment], now: Int) -> Bool {
  every a in assignments {
    every b in assignments {
      if a.is_held(now) and b.is_held(now) {
        (a.pilot == b.pilot) == (a.flight.aircraft == b.flight.aircraft)
      }
    }
  }
}

spec fn is_open_to(assignments: [Assignment], index: Int, pilot: Str, now: Int) -> Bool {
  wanted = assignments.get(index) else return false
  wanted.pilot is none and every i, other in assignments {
    is_same_aircraft = other.flight.aircraft == wanted.flight.aircraft
    (not other.is_held(now) or (other.pilot == pilot) == is_same_aircraft)
      and (i >= index or not is_same_aircraft or other.pilot is not none)
  }
}

// The duty has started by then, and each of the aircraft's claims would land with the reserve left.
spec fn Exercise.may_end_duty(self, aircraft: Size, ends: Minute) -> Bool {
  was = @scenario.aircraft.get(aircraft) else return false
  leaves_reserve = every it in claimed_of(@assignments) {
    it.flight.aircraft != aircraft or ends - it.flight.lands >= @scenario.reserve_minutes
  }

  ends > was.duty_starts and (ends == was.duty_ends or leaves_reserve)
}

// The assignment's index and the drop's minute, if it's this pilot's and the minute has come.
spec fn Exercise.drop_to_report(self, pilot: Str, number: Int, circuit: Int) -> (Int, Int)? {
  index = @assignments.find_where(it => it.number == number) else return none
  drops = @assignments[index].flight.stops.filter(stop => stop.task is :drop(_))
  drop = drops.get(circuit - 1) else return none
  if @assignments[index].pilot == pilot and drop.leaves <= @now {
    (index, drop.leaves)
  } else {
    none
  }
}

// The harm that those rules prevent. For the rest of the day, two claimed flights that are in the
// air together have neither their pilot nor their aircraft in common.
pub proof fn nobody_is_in_two_places(exercise: Exercise, i: Int, j: Int, minute: Int) {
  require rules.is_safe_plan(exercise.scenario, flights_of(exercise.assignments))
  require are_paired(exercise.assignments, exercise.now)
  require 0 <= i < j < exercise.assignments.size and minute >= exercise.now

  spec a = exercise.assignments[i]
  spec b = exercise.assignments[j]
  claim if a.flight.takes_off <= minute < a.flight.lands
      and b.flight.takes_off <= minute < b.flight.lands {
    a.flight.aircraft != b.flight.aircraft and (a.pilot is none or a.pilot != b.pilot)
  }
}

// A drop on this fire is planned for this minute, and either it hasn't passed or it was reported.
pub spec fn Exercise.has_drop(self, fire: Size, minute: Int) -> Bool {
  any it in @assignments {
    it.flight.stops.any(stop => stop.task == :drop(fire) and stop.leaves == minute)
      and (minute >= @now or it.reported.has(minute))
  }
}

// The fire burns all through this stretch, which is longer than its pace and has no drop inside it.
pub spec fn Exercise.is_gap(self, index: Size, from: Int, until: Int) -> Bool {
  fire = @scenario.fires.get(index) else return false
  fire.starts <= from
    and until <= fire.ends
    and until - from > fire.pace
    and every minute in from + 1..until { not @has_drop(index, minute) }
}
