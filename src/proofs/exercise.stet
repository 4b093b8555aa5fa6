// Why each change keeps an exercise sound.
part of exercise

spec fn claimed_of(assignments: [Assignment]) -> [Assignment] {
  assignments.filter(it => it.pilot is not none)
}

spec fn only_adds_offers(before: [Assignment], after: [Assignment]) -> Bool {
  before.is_prefix_of(after) and every i in before.size..after.size {
    after[i].pilot is none and after[i].reported.is_empty()
  }
}

spec fn is_given_back(before: [Assignment], after: [Assignment], pilot: Str, from: Int) -> Bool {
  after.size == before.size and every i, was in before {
    after[i]
      == if was.pilot == pilot and was.flight.takes_off >= from {
        Assignment { ..was, pilot: none }
      } else {
        was
      }
  }
}

spec fn Assignment.must_be_withdrawn(self, place: Place, now: Minute) -> Bool {
  @pilot is not none and now <= @flight.takes_off and @flight.needs(place, now)
}

spec fn only_withdraws(
  before: [Assignment],
  after: [Assignment],
  place: Place,
  now: Minute,
) -> Bool {
  after.size == before.size and every i, was in before {
    after[i] == was
      or (after[i] == Assignment { ..was, pilot: none } and any cause in before {
        cause.must_be_withdrawn(place, now)
          and cause.pilot == was.pilot
          and cause.flight.takes_off <= was.flight.takes_off
      })
  }
}

spec fn Assignment.is_diversion_of(self, was: Assignment, now: Minute) -> Bool {
  self == Assignment { ..was, flight: @flight, is_diverted: true }
    and @flight.fire == was.flight.fire
    and @flight.carries_on(was.flight, now)
}

spec fn only_diverts(before: [Assignment], after: [Assignment], place: Place, now: Minute) -> Bool {
  after.size == before.size and every i, was in before {
    after[i] == was or (was.flight.needs(place, now) and after[i].is_diversion_of(was, now))
  }
}

spec fn Exercise.is_open(self, place: Place) -> Bool {
  match place {
    :source(index) => @scenario.sources.get(index) is some(source) and source.closed_at is none
    :fire(index) => @scenario.fires.get(index) is some(fire) and fire.ends > @now
  }
}

spec fn Exercise.has_just_closed(self, place: Place) -> Bool {
  match place {
    :source(index) => @scenario.sources.get(index)?.closed_at == @now
    :fire(index) => @scenario.fires.get(index)?.ends == @now
  }
}

// `left` is what the withdrawals left, and `flying` is its claims once they're diverted.
proof fn closure_keeps_history(
  before: Exercise,
  place: Place,
  left: [Assignment],
  flying: [Assignment],
  after: Exercise,
) {
  require after.now == before.now
  require before.is_open(place) and after.has_just_closed(place)
  require only_withdraws(before.assignments, left, place, before.now)
  require every it in left { not it.must_be_withdrawn(place, before.now) }
  require only_diverts(claimed_of(left), flying, place, before.now)
  require only_adds_offers(flying, after.assignments)
  claim history.is_kept(before, after)

  prove every it in before.assignments {
    not it.flight.needs(place, before.now) or history.loses_place(before, after, it.flight)
  }
}

// The state in the middle of a closure: only unfinished fills at this place break a rule.
spec fn Exercise.is_sound_but_for(self, place: Place) -> Bool {
  @has_just_closed(place)
    and rules.is_workable(@scenario, flights_of(@assignments))
    and are_paired(@assignments, @now)
    and are_claimed_in_order(@assignments)
    and every it in @assignments {
      every stop in it.flight.stops {
        (stop.is_at(place) and stop.leaves > @now)
          or rules.has_fit_water(@scenario, it.flight.aircraft, stop)
      }
    }
}

proof fn redirecting_is_sound(before: Exercise, after: Exercise, index: Int, others: Traffic) {
  require before.is_sound() and after.scenario == before.scenario and after.now == before.now
  require 0 <= index < before.assignments.size and after.assignments.size == before.assignments.size
  require every i, was in before.assignments { i == index or after.assignments[i] == was }
  require after.assignments[index].pilot == before.assignments[index].pilot
  require others.tracks(before.scenario, flights_of(before.assignments).without(index))
  require diversion.is_safe_diversion(
    before.scenario,
    before.assignments[index].flight,
    before.now,
    others,
    after.assignments[index].flight,
  )
  claim after.is_sound()

  spec (flights, new) = (flights_of(before.assignments), after.assignments[index].flight)
  diversion.plan_stays_workable(before.scenario, flights, index, before.now, others, new)
}

// `flying` is the claims, once the one at `index` is redirected.
proof fn redirect_keeps_history(
  before: Exercise,
  index: Int,
  flying: [Assignment],
  after: Exercise,
) {
  spec claims = claimed_of(before.assignments)

  require after.now == before.now and only_adds_offers(flying, after.assignments)
  require 0 <= index < claims.size and flying.size == claims.size
  require every i, was in claims { i == index or flying[i] == was }
  require flying[index]
    == Assignment { ..claims[index], flight: flying[index].flight, is_diverted: true }
  require claims[index].flight.takes_off < before.now
  require flying[index].flight.carries_on(claims[index].flight, before.now)
  require history.has_cause(before, after, claims[index].flight, flying[index].flight)

  claim history.is_kept(before, after)
}

proof fn ending_duty_is_sound(before: Exercise, after: Exercise, aircraft: Size, ends: Minute) {
  require before.is_sound() and after.now == before.now and after.assignments == before.assignments
  require after.scenario.only_ends_duty(before.scenario, aircraft, ends)
  require every it in before.assignments {
    it.flight.aircraft != aircraft or ends - it.flight.lands >= before.scenario.reserve_minutes
  }

  claim after.is_sound()

  spec flights = flights_of(before.assignments)
  rules.stays_workable(before.scenario, after.scenario, flights)
}

proof fn replanning_keeps_claims(before: Exercise, after: Exercise) {
  spec claims = claimed_of(before.assignments)

  require after.now == before.now and only_adds_offers(claims, after.assignments)

  claim claimed_of(after.assignments) == claims
  claim history.is_kept(before, after)

  spec offers = after.assignments[claims.size..]
  prove after.assignments == claims + offers
  prove claimed_of(offers).is_empty()
  prove claimed_of(claims) == claims
}

// An aircraft's later claims are the same pilot's, so they go back too.
proof fn giving_back_is_sound(before: Exercise, after: Exercise, pilot: Str, from: Int) {
  require before.is_sound() and from >= before.now
  require after.scenario == before.scenario and after.now == before.now
  require is_given_back(before.assignments, after.assignments, pilot, from)
  claim after.is_sound()

  spec flights = flights_of(before.assignments)
  prove every flight in flights { flight.takes_off <= flight.lands } by {
    rules.stops_are_in_order(before.scenario, flight)
  }
}

// A safe plan is still safe without its offers.
proof fn claims_stand_alone(scenario: Scenario, all: [Assignment]) {
  claim if rules.is_safe_plan(scenario, flights_of(all)) and are_claimed_in_order(all) {
    rules.is_safe_plan(scenario, flights_of(claimed_of(all)))
  }

  decreases all.size

  if all.size > 0 and rules.is_safe_plan(scenario, flights_of(all)) and are_claimed_in_order(all) {
    spec earlier = all[..all.size - 1]
    spec last = all[all.size - 1]
    spec kept = flights_of(claimed_of(earlier))
    rules.one_less_flight(scenario, flights_of(earlier), last.flight)
    claims_stand_alone(scenario, earlier)
    if last.pilot is not none {
      prove flights_of(claimed_of(all)) == kept + [last.flight]
      prove rules.keeps_limits(scenario, flights_of(claimed_of(all))) by {
        claims_are_no_more_crowded(all)
      }

      claims_end_at_the_same_base(
        earlier,
        last.flight.aircraft,
        scenario.aircraft[last.flight.aircraft].base,
      )
      rules.one_more_flight(scenario, kept, last.flight)
    }
  }
}

proof fn claims_are_no_more_crowded(all: [Assignment]) {
  claim every place: Place {
    every minute: Int {
      rules.crowd_at(flights_of(claimed_of(all)), place, minute)
        <= rules.crowd_at(flights_of(all), place, minute)
    }
  }
}

proof fn claims_end_at_the_same_base(all: [Assignment], aircraft: Int, home: Int) {
  require every it in all { it.flight.aircraft != aircraft or it.pilot is not none }
  claim rules.base_after(flights_of(claimed_of(all)), aircraft, home)
    == rules.base_after(flights_of(all), aircraft, home)
  decreases all.size

  if all.last() is some(last) {
    spec earlier = all[..all.size - 1]
    claims_end_at_the_same_base(earlier, aircraft, home)
  }
}
