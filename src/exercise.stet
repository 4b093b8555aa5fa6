// One exercise: its people, its scenario, its clock and its assignments. Nothing here uses a port.
part exercise_rules, proofs/exercise

import error
import ./clock { Minute, Span }
import ./diversion
import ./flight { Flight, Place }
import ./gaps
import ./history
import ./planner
import ./rules
import ./scenario { Name, Scenario }
import ./traffic { Traffic }

const max_trainees = 200

// An assignment is an offer until it has a pilot. After that, replanning leaves it alone.
pub data Assignment {
  number: Int,
  flight: Flight,
  pilot: Text? = none,
  reported: List<Minute> = [],  // the times of the drops that the pilot has reported
  is_diverted: Bool = false,
}

pub type Status = offered | claimed | airborne | landed

// In the minute of its takeoff, a flight can still be claimed or given back.
pub fn Assignment.status(self, now: Minute) -> Status {
  if @pilot is none { return :offered }
  if now <= @flight.takes_off {
    :claimed
  } else if now < @flight.lands {
    :airborne
  } else {
    :landed
  }
}

// Once its minute has passed, a drop counts only if the pilot has reported it.
pub fn Assignment.counted_drops(self, fire: Size, now: Minute) -> List<Minute> {
  @flight.drops_on(fire).filter(drop => drop >= now or @reported.has(drop))
}

fn Assignment.holds_aircraft(self, now: Minute) -> Bool { @status(now) is :claimed | :airborne }

pub data Exercise {
  name: Name,
  instructor: Text,
  scenario: Scenario,
  now: Minute,
  trainees: Set<Text> = Set(),         // The instructor and the trainees are members' ids.
  assignments: List<Assignment> = [],  // Each aircraft's are in the order that it flies them.
  next_number: Int = 1,
}

pub fn Exercise.includes(self, person: Str) -> Bool {
  person == @instructor or @trainees.has(person)
}

pub fn Exercise.enroll(edit self, person: Str) {
  if @includes(person) { return }
  if @trainees.size >= max_trainees {
    fail error.conflict("an exercise has at most {max_trainees} trainees", code: "too_many")
  }

  @trainees.add(person)
}

// Their claims are offered again, though a flight that's in the air flies on.
pub fn Exercise.dismiss(edit self, trainee: Str) {
  claim if (old self).is_sound() { @is_sound() }
  claim history.is_kept(old self, self)
  claim history.is_trainees_change(trainee, old self, self)

  @trainees.retain(person => person != trainee)
  @give_back(trainee, @now)
}

pub fn Exercise.flights(self) -> List<Flight> { @assignments.map(it => it.flight) }

// Returns the index of the assignment with this number.
pub fn Exercise.find(self, number: Int) -> Size {
  @assignments.find_where(it => it.number == number) else {
    if not (1 <= number < @next_number) { fail error.not_found() }
    fail error.new(
      410,
      "the plan has changed, and that assignment was withdrawn",
      code: "withdrawn",
    )
  }
}

pub fn Exercise.edit_scenario(edit self, make_edit: fn(edit Scenario) fails error.Error) {
  claim if succeeds and (old self).is_sound() and @scenario.only_opens_up(old @scenario) {
    @is_sound()
  }

  claim history.is_kept(old self, self)
  claim if @scenario == old @scenario { @assignments == old @assignments }

  was = copy @scenario
  make_edit(edit @scenario)
  proof rules.stays_safe(old @scenario, @scenario, flights_of(@assignments))
  if @scenario != was { @replan() }
}

// Claims stay as they are, so a time is refused if one of them would land without its reserve.
pub fn Exercise.set_duty_end(edit self, aircraft: Size, ends: Minute) {
  claim succeeds == (old self).may_end_duty(aircraft, ends)
  claim if fails or ends == (old @scenario).aircraft[aircraft].duty_ends {
    identical(self, old self)
  }

  claim if succeeds { @scenario.only_ends_duty(old @scenario, aircraft, ends) }
  claim claimed_of(@assignments) == claimed_of(old @assignments)
  claim if (old self).is_sound() { @is_sound() }
  claim history.is_kept(old self, self)

  // The offers owe nothing to the old time or the old offers.
  claim if @scenario != old @scenario and claimed_of(old @assignments).is_empty() {
    flights_of(@assignments) == planner.plan(@scenario, @now, [])
  }

  error.check(@scenario.aircraft[aircraft].duty_starts < ends, "duty must end after it starts")
  if ends == @scenario.aircraft[aircraft].duty_ends { return }

  claims = @assignments.filter(it => it.pilot is not none and it.flight.aircraft == aircraft)
  if claims.last_where(it => it.flight.lands + @scenario.reserve_minutes > ends) is some(late) {
    fail error.conflict(
      "assignment {late.number} is claimed, and would be left without its reserve of duty time",
      code: "duty_too_short",
    )
  }

  earlier = @take_offers()
  spec left = self
  @scenario.aircraft[aircraft].duty_ends = ends
  prove if (old self).is_sound() { @is_sound() } by {
    ending_duty_is_sound(left, self, aircraft, ends)
  }

  @make_offers(earlier)
  proof replanning_keeps_claims(old self, self)
}

fn Exercise.replan(edit self) {
  claim if (old self).is_sound() { @is_sound() }
  claim only_adds_offers(claimed_of(old @assignments), @assignments)
  claim every was in old @assignments { was.pilot is none or @assignments.has(was) }

  earlier = @take_offers()
  @make_offers(earlier)
}

fn Exercise.take_offers(edit self) -> List<Assignment> {
  claim @assignments == claimed_of(old @assignments)
  claim if (old self).is_sound() { @is_sound() }

  proof claims_stand_alone(@scenario, @assignments)
  offers = @assignments.filter(it => it.pilot is none)
  @assignments.retain(it => it.pilot is not none)
  offers
}

// An offer that comes out the same as an earlier one keeps its number, and no number is used twice,
// so a pilot never claims a flight other than the one that they read.
fn Exercise.make_offers(edit self, earlier: [Assignment]) {
  claim only_adds_offers(old @assignments, @assignments)
  claim if (old @assignments).is_empty() {
    flights_of(@assignments) == planner.plan(@scenario, @now, [])
  }

  claim if (old self).is_sound() { @is_sound() }

  // Until something is claimed, the offers don't depend on the order in which things were entered.
  to_beat: List<Flight> = if @assignments.is_empty() { [] } else { earlier.map(it => it.flight) }
  flights = planner.plan(@scenario, @now, @flights(), to_beat)
  for done, flight in flights {
    invariant flights_of(@assignments) == flights_of(old @assignments) + flights[..done]

    number = earlier.first_where(offer => offer.flight == flight)?.number else @next_number
    if number == @next_number { @next_number += 1 }
    @assignments.push(Assignment { number, flight })
  }
}

// The numbers of the claims whose pilots need to be told that a source has closed or a fire is out.
pub data AffectedClaims { diverted: List<Int> = [], withdrawn: List<Int> = [] }

pub fn Exercise.close_source(edit self, source: Size) -> AffectedClaims {
  claim @scenario.sources.get(source)?.closed_at is not none
  claim if (old self).is_sound() { @is_sound() and history.is_kept(old self, self) }

  // Nobody is still sent to that water.
  claim if (old self).is_sound() and (old @scenario).sources[source].closed_at is none {
    every it in @assignments { not it.flight.needs(:source(source), @now) }
  }

  claim if (old @scenario).sources[source].closed_at is not none { identical(self, old self) }

  if @scenario.sources[source].closed_at is not none { return AffectedClaims {} }
  @close(:source(source))
}

pub fn Exercise.put_out(edit self, fire: Size) -> AffectedClaims {
  claim @scenario.fires.get(fire)?.ends == min((old @scenario).fires[fire].ends, @now)
  claim if (old self).is_sound() { @is_sound() and history.is_kept(old self, self) }

  // No pilot is still sent to that fire.
  claim if (old self).is_sound() and (old @scenario).fires[fire].ends > @now {
    every it in @assignments { it.pilot is none or not it.flight.needs(:fire(fire), @now) }
  }

  if @scenario.fires[fire].ends <= @now { return AffectedClaims {} }
  @close(:fire(fire))
}

// Closes a source or puts out a fire. Flights in the air that need the place are diverted, claims
// that haven't taken off are withdrawn, and the rest of the day is planned again.
fn Exercise.close(edit self, place: Place) -> AffectedClaims {
  proved require @is_open(place)
  claim @now == old @now and @has_just_closed(place)
  claim if (old self).is_sound() { @is_sound() and history.is_kept(old self, self) }
  claim if (old self).is_sound() {
    every it in @assignments { it.pilot is none or not it.flight.needs(place, @now) }
  }

  withdrawn = @withdraw_claims(place)
  spec left = @assignments

  // A withdrawn claim's number isn't offered again, since its 410 is how the pilot is told.
  earlier = @take_offers().filter(offer => not withdrawn.has(offer.number))

  spec open = self
  match place {
    :source(source) => @scenario.sources[source].closed_at = @now
    :fire(fire) => @scenario.fires[fire].end_at(@now)
  }

  proof rules.stays_workable(open.scenario, @scenario, flights_of(@assignments))
  prove if open.is_sound() { @is_sound_but_for(place) }
  diverted = @divert_flights(place)
  spec flying = @assignments
  @make_offers(earlier)
  prove if (old self).is_sound() { history.is_kept(old self, self) } by {
    closure_keeps_history(old self, place, left, flying, self)
  }

  AffectedClaims { diverted, withdrawn }
}

fn Exercise.withdraw_claims(edit self, place: Place) -> List<Int> {
  claim if (old self).is_sound() { @is_sound() }
  claim only_withdraws(old @assignments, @assignments, place, @now)
  claim every it in @assignments { not it.must_be_withdrawn(place, @now) }

  before = copy @assignments
  for assignment in before {
    if assignment.status(@now) is :claimed and assignment.flight.needs(place, @now) {
      @give_back(assignment.pilot else panic("it's claimed"), assignment.flight.takes_off)
    }
  }

  var withdrawn = List<Int>()
  for index, was in before {
    if was.pilot != @assignments[index].pilot { withdrawn.push(was.number) }
  }

  withdrawn
}

fn Exercise.divert_flights(edit self, place: Place) -> List<Int> {
  claim if (old self).is_sound_but_for(place) {
    @is_sound()
      and only_diverts(old @assignments, @assignments, place, @now)
      and every it in @assignments { not it.flight.needs(place, @now) }
  }

  var diverted = List<Int>()
  for index in 0..@assignments.size {
    invariant if (old self).is_sound_but_for(place) {
      @is_sound_but_for(place)
        and only_diverts(old @assignments, @assignments, place, @now)
        and every i in 0..index { not @assignments[i].flight.needs(place, @now) }
    }

    if not @assignments[index].flight.needs(place, @now) { continue }
    @divert(index, place)
    diverted.push(@assignments[index].number)
  }

  diverted
}

fn Exercise.divert(edit self, index: Size, place: Place) {
  claim @assignments.size == old @assignments.size
  claim every i, was in old @assignments { i == index or @assignments[i] == was }
  claim if (old self).is_sound_but_for(place) {
    @is_sound_but_for(place)
      and not @assignments[index].flight.needs(place, @now)
      and @assignments[index].is_diversion_of((old @assignments)[index], @now)
  }

  var others = @flights()
  flight = others.remove(index)
  traffic = Traffic(@scenario, others)
  @assignments[index].flight = match place {
    :source(_) => diversion.divert(@scenario, flight, @now, traffic)
    :fire(_) => diversion.send_home(@scenario, flight, @now)
  }

  @assignments[index].is_diverted = true
  prove if (old self).is_sound_but_for(place) {
    rules.is_workable(@scenario, flights_of(@assignments))
  } by {
    diversion.plan_stays_workable(
      @scenario,
      flights_of(old @assignments),
      index,
      @now,
      traffic,
      @assignments[index].flight,
    )
  }
}

// Sends a flight that's in the air to another fire, and plans the offers again.
pub fn Exercise.redirect(edit self, number: Int, fire: Size) {
  claim if (old self).is_sound() { @is_sound() and history.is_kept(old self, self) }
  claim if fails { identical(self, old self) }
  claim if succeeds {
    any it in @assignments { it.number == number and it.flight.fire == fire }
  }

  claim every was in old @assignments {
    was.pilot is none or was.number == number or @assignments.has(was)
  }

  claims = @assignments.filter(it => it.pilot is not none)
  index = claims.find_where(it => it.number == number and it.status(@now) is :airborne)
    else fail error.conflict("that flight isn't in the air", code: "not_airborne")

  var others = claims.map(it => it.flight)
  was = others.remove(index)
  if was.fire == fire { return }
  if not (@scenario.fires[fire].starts <= @now < @scenario.fires[fire].ends) {
    fail error.conflict("that fire hasn't started, or has ended", code: "not_burning")
  }

  traffic = Traffic(@scenario, others)
  flight = diversion.redirect(@scenario, was, fire, @now, traffic)
    else fail error.conflict("the flight could make no drop there", code: "cannot_serve")

  earlier = @take_offers()
  spec left = self
  @assignments[index] = Assignment { ..claims[index], flight, is_diverted: true }
  prove if (old self).is_sound() { @is_sound() } by {
    redirecting_is_sound(left, self, index, traffic)
  }

  spec flying = @assignments
  @make_offers(earlier)
  prove if (old self).is_sound() { history.is_kept(old self, self) } by {
    redirect_keeps_history(old self, index, flying, self)
  }
}

// An offer that nobody claimed by its takeoff doesn't fly, so the day is planned again without it.
pub fn Exercise.advance_to(edit self, now: Minute) {
  claim if (old self).is_sound() { @is_sound() }
  claim history.is_kept(old self, self)

  if now < @now {
    fail error.conflict("the clock can't go back", code: "clock_behind")
  }

  @now = now
  if @assignments.any(it => it.pilot is none and it.flight.takes_off < now) { @replan() }
}

pub fn Exercise.claim_for(edit self, pilot: Str, number: Int) {
  claim if succeeds {
    any it in @assignments { it.number == number and it.pilot == pilot }
  }

  // Nobody loses an assignment to another pilot's claim.
  claim @assignments.size == old @assignments.size
  claim every i, was in old @assignments { was.pilot is none or @assignments[i] == was }
  claim if (old self).is_sound() { @is_sound() }
  claim history.is_kept(old self, self)
  claim history.is_trainees_change(pilot, old self, self)

  // An aircraft's next offer is refused only if the pilot or the aircraft is paired with another.
  claim if (old @assignments).find_where(it => it.number == number) is some(at) {
    if is_open_to(old @assignments, at, pilot, @now) { succeeds }
  }

  index = @find(number)
  wanted = @assignments[index]
  if wanted.pilot == pilot { return }
  if wanted.pilot is not none { fail error.conflict("another pilot has it", code: "taken") }

  for other_index, other in @assignments {
    is_same_aircraft = other.flight.aircraft == wanted.flight.aircraft
    if other.holds_aircraft(@now) and is_same_aircraft and other.pilot != pilot {
      fail error.conflict("another pilot has that aircraft", code: "aircraft_held")
    }

    if other.holds_aircraft(@now) and not is_same_aircraft and other.pilot == pilot {
      fail error.conflict("you have another aircraft until it lands", code: "pilot_busy")
    }

    // A later flight starts from where the earlier one lands.
    if is_same_aircraft and other_index < index and other.pilot is none {
      fail error.conflict("claim assignment {other.number} first", code: "out_of_order")
    }
  }

  @assignments[index].pilot = pilot
}

// The pilot's later claims go back too, since they start from where this flight lands.
pub fn Exercise.release(edit self, pilot: Str, number: Int) {
  claim if (old self).is_sound() { @is_sound() }
  claim history.is_kept(old self, self)
  claim history.is_trainees_change(pilot, old self, self)

  assignment = @assignments[@find_own(pilot, number)]
  if assignment.status(@now) is not :claimed {
    fail error.conflict("it has already taken off", code: "taken_off")
  }

  @give_back(pilot, assignment.flight.takes_off)
}

// Circuits are numbered from 1. A second report of the same drop changes nothing.
pub fn Exercise.report_drop(edit self, pilot: Str, number: Int, circuit: Int) {
  // The pilot can report just the drops of their own flight that the clock has reached.
  claim succeeds == ((old self).drop_to_report(pilot, number, circuit) is not none)
  claim if (old self).drop_to_report(pilot, number, circuit) is some((at, drop)) {
    every minute: Minute {
      @assignments[at].reported.has(minute)
        == (minute == drop or (old @assignments)[at].reported.has(minute))
    }
  }

  // A report changes only the pilot's own assignment, and never a timetable.
  claim @assignments.size == old @assignments.size
  claim every i, was in old @assignments {
    @assignments[i].flight == was.flight and (was.pilot == pilot or @assignments[i] == was)
  }

  claim if (old self).is_sound() { @is_sound() }
  claim history.is_kept(old self, self)
  claim history.is_trainees_change(pilot, old self, self)

  index = @find_own(pilot, number)
  drops = @assignments[index].flight.drop_times()
  if not (1 <= circuit <= drops.size) { fail error.not_found("it has no such circuit") }
  drop = drops[circuit - 1]
  if drop > @now {
    fail error.conflict("the aircraft isn't there yet", code: "too_early")
  }

  @assignments[index].reported.push_unique(drop)
  prove flights_of(@assignments) == flights_of(old @assignments)
}

fn Exercise.find_own(self, pilot: Str, number: Int) -> Size {
  index = @find(number)
  if @assignments[index].pilot != pilot {
    fail error.forbidden("you haven't claimed that assignment", code: "not_pilot")
  }

  index
}

fn Exercise.give_back(edit self, pilot: Str, from: Minute) {
  claim is_given_back(old @assignments, @assignments, pilot, from)
  claim if (old self).is_sound() and from >= @now { @is_sound() }

  for edit assignment in @assignments {
    if assignment.pilot == pilot and assignment.flight.takes_off >= from { assignment.pilot = none }
  }

  prove if (old self).is_sound() and from >= @now { @is_sound() } by {
    giving_back_is_sound(old self, self, pilot, from)
  }
}

// Until it has landed, a claim ties one pilot to one aircraft.
pub fn Exercise.has_sound_crews(self) -> Bool {
  claim result == are_paired(@assignments, @now)

  held = @assignments.filter(it => it.holds_aircraft(@now))
  held.all(a => held.all(b => (a.pilot == b.pilot) == (a.flight.aircraft == b.flight.aircraft)))
}

pub fn Exercise.has_claims_in_order(self) -> Bool {
  claim result == are_claimed_in_order(@assignments)

  every i, later in @assignments {
    later.pilot is none or every j in 0..i {
      @assignments[j].pilot is not none or @assignments[j].flight.aircraft != later.flight.aircraft
    }
  }
}

pub fn Exercise.drops_on(self, fire: Size) -> List<Minute> {
  claim every drop in result { @has_drop(fire, drop) }
  claim every minute: Minute {
    if @has_drop(fire, minute) { result.has(minute) }
  }

  @assignments.flat_map(it => it.counted_drops(fire, @now))
}

pub fn Exercise.gaps_over(self, index: Size) -> List<Span> {
  claim every gap in result { @is_gap(index, gap.from, gap.until) }
  claim every i in 1..result.size { result[i - 1].until <= result[i].from }
  claim every dry: Span {
    if @is_gap(index, dry.from, dry.until) {
      any gap in result { gap.from <= dry.from and dry.until <= gap.until }
    }
  }

  fire = @scenario.fires[index]
  gaps.find(@drops_on(index), Span { from: fire.starts, until: fire.ends }, fire.pace)
}
