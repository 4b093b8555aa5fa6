// Plays random exercises, and after each step holds the plan up to a plain model of the rules. The
// model is written from SPEC.md and NOTES.md, and calls nothing of the planner's or safety.stet's.
import random { Rng }
import ./flight { Stop, Task }
import ./geography { Position, flying_minutes }
import ./safety
import ./samples { amphibian, between, lake, north, valley }
import ./scenario { Aircraft, Base, Fire, Kind, Source }

// Plans an exercise that was built by hand. Other modules' tests use this too.
pub fn with_offers(take exercise: Exercise) -> Exercise {
  exercise.replan()
  exercise
}

// Some places are on top of each other, and some are too far away to reach.
fn somewhere(edit rng: Rng) -> Position {
  degrees = [0.0, 0.1, 0.3, 0.3, 0.6, 3.0][rng.below(6)]
  Position(39.5 + rng.float() * degrees, -8.0 - rng.float() * degrees)
}

fn some_kinds(edit rng: Rng) -> List<Kind> {
  left_out = rng.below(5)
  Kind.all.filter(kind => Int(kind) != left_out)
}

fn add_something(edit scenario: Scenario, edit rng: Rng, name: Str, choice: Int) {
  position = somewhere(edit rng)
  (starts, ends) = (between(edit rng, 0, 800), between(edit rng, 801, 1_439))
  match choice {
    0 => scenario.add_base(Base { name, position, suits: some_kinds(edit rng) })
    1 | 2 => {
      suits = some_kinds(edit rng)
      scenario.add_source(Source { name, position, suits, limit: between(edit rng, 1, 3) })
    }
    3 => {
      (limit, pace) = (between(edit rng, 1, 4), between(edit rng, 1, 20))
      scenario.add_fire(Fire { name, position, limit, pace, starts, ends })
    }
    else => {
      base = rng.below(scenario.bases.size)
      kinds = scenario.bases[base].suits
      scenario.add_aircraft(Aircraft {
        name,
        kind: kinds[rng.below(kinds.size)],
        base,
        speed: between(edit rng, 100, 400),
        endurance_minutes: scenario.reserve_minutes + between(edit rng, 1, 200),
        fill_minutes: between(edit rng, 1, 3),
        refuel_minutes: between(edit rng, 1, 60),
        duty_starts: starts,
        duty_ends: ends,
      })
    }
  }
}

fn random_exercise(edit rng: Rng, fleet: Size) -> Exercise {
  var scenario = Scenario {
    sunrise: between(edit rng, 0, 600),
    sunset: between(edit rng, 900, 1_439),
    reserve_minutes: [0, 20, 45][rng.below(3)],
  }

  for index, choice in [0, 0, 1, 1, 1, 3, 3] + List.filled(fleet, 4) {
    add_something(edit scenario, edit rng, "{index}", choice)
  }

  with_offers(Exercise { name: "Drill", instructor: "ann", scenario, now: 600 })
}

// The reply has to list just the claims that were lost or changed, and a lost one has to be gone.
fn close(edit exercise: Exercise, place: Place) {
  claims = exercise.assignments.filter(it => it.pilot is not none)
  affected = match place {
    :source(source) => exercise.close_source(source)
    :fire(fire) => exercise.put_out(fire)
  }

  var expected = AffectedClaims {}
  for was in claims {
    if exercise.assignments.first_where(it => it.number == was.number) is some(now) {
      expect now.pilot == was.pilot
      if now.flight != was.flight { expected.diverted.push(was.number) }
    } else {
      expected.withdrawn.push(was.number)
    }
  }

  expect affected == expected
}

fn take_step(edit exercise: Exercise, edit rng: Rng, name: Str) {
  source = rng.below(exercise.scenario.sources.size)
  chosen = rng.choice(exercise.assignments)?.number else 0
  pilot = exercise.assignments.first_where(it => it.number == chosen)?.pilot else "nobody"
  match rng.below(12) {
    0 | 1 | 2 => exercise.advance_to(min(exercise.now + [1, 7, 25, 90][rng.below(4)], 1_439))
    3 | 4 => close(edit exercise, :source(source))
    5 => exercise.edit_scenario(it => for edit water in it.sources { water.closed_at = none })
    6 => exercise.edit_scenario(it => add_something(edit it, edit rng, name, rng.below(5)))
    7 => exercise.release(pilot, chosen) catch _ {}
    8 => exercise.report_drop(pilot, chosen, between(edit rng, 1, 3)) catch _ {}
    9 => exercise.claim_for("pilot {rng.below(6)}", chosen) catch _ {}
    else => for offer in copy exercise.assignments {
      if offer.flight.takes_off > exercise.now + 200 { continue }
      exercise.claim_for("pilot {offer.flight.aircraft}", offer.number) catch _ {}
    }
  }
}

// Just the flights with a drop still to make there are changed, and they go straight home.
fn put_out(edit exercise: Exercise, index: Size) {
  before = copy exercise
  close(edit exercise, :fire(index))
  (was, now) = (before.scenario.fires[index], before.now)
  if was.ends <= now {
    expect exercise == before
    return
  }

  expect exercise.scenario.fires[index] == Fire { ..was, starts: min(was.starts, now), ends: now }
  for flying in before.assignments.filter(it => it.status(now) is :airborne) {
    flight = exercise.assignments[exercise.find(flying.number)].flight
    if flying.flight.drops_on(index).all(drop => drop <= now) {
      expect flight == flying.flight
    } else {
      expect_straight_home(exercise.scenario, flight, now)
    }
  }
}

// Rounding may put its turn in the next minute.
fn expect_straight_home(scenario: Scenario, flight: Flight, now: Minute) {
  last = flight.stops.last() else panic("it has at least turned")
  (aircraft, base) = (scenario.aircraft[flight.aircraft], scenario.bases[flight.to_base])
  expect last.leaves == now or (last.task is :turn(_) and last.leaves == now + 1)
  expect flight.lands == last.leaves + minutes(aircraft, last.position(scenario), base.position)
}

// Whether a flight with these stops would be within every limit, beside the others.
fn has_room(scenario: Scenario, others: [Flight], flight: Flight, stops: List<Stop>) -> Bool {
  flights = others + [Flight { ..flight, stops }]
  Set.of(stops.map(stop => stop.task)).all(task => match task {
    :fill(index) => crowd(flights, task).all(it => it <= scenario.sources[index].limit)
    :drop(index) => crowd(flights, task).all(it => it <= scenario.fires[index].limit)
    :turn(_) => true
  })
}

// The most drops that this flight could make on the fire from now, by trying one more circuit at a
// time from each source. It's told where the flight turns, which is the same as for going home.
fn most_drops(exercise: Exercise, was: Assignment, index: Size) -> Int {
  (scenario, flight) = (exercise.scenario, was.flight)
  (aircraft, fire) = (scenario.aircraft[flight.aircraft], scenario.fires[index])
  others =
    exercise.assignments.filter(it => it.pilot is not none and it != was).map(it => it.flight)
  home = minutes(aircraft, fire.position, scenario.bases[flight.to_base].position)
  flown = diversion.send_home(scenario, flight, exercise.now).stops
  loads = flown.count(it => it.task is :fill(_)) - flown.count(it => it.task is :drop(_))

  var most = 0
  for which, source in scenario.sources {
    is_fit = source.closed_at is none and source.suits.has(aircraft.kind)
    var stops = copy flown, drops = 0
    while is_fit or drops < loads {
      last = stops[stops.size - 1]
      var here = last.position(scenario), time: Int = last.leaves, fill: (Int, Int)? = none
      if drops >= loads {
        arrives = time + minutes(aircraft, here, source.position)
        (here, time) = (source.position, arrives + aircraft.fill_minutes)
        fill = (arrives, time)
      }

      drop = time + minutes(aircraft, here, fire.position) + 1
      if drop >= fire.ends or drop + home > flight.lands { break }
      if fill is some((arrives, leaves)) {
        stops.push(Stop { task: :fill(which), arrives, leaves })
      }

      stops.push(Stop { task: :drop(index), arrives: drop - 1, leaves: drop })
      if not has_room(scenario, others, flight, stops) { break }
      drops += 1
    }

    most = max(most, drops)
  }

  most
}

// It's refused just when NOTES.md says so, and otherwise changes that one claim.
fn redirect(edit exercise: Exercise, was: Assignment, index: Size) {
  before = copy exercise
  (fire, now) = (before.scenario.fires[index], before.now)
  refusal: Text = {
    exercise.redirect(was.number, index)
    ""
  } catch e {
    e.client_code()
  }

  if was.pilot is none or now <= was.flight.takes_off or now >= was.flight.lands {
    expect refusal == "not_airborne" and exercise == before
  } else if was.flight.fire == index {
    expect refusal == "" and exercise == before
  } else if now < fire.starts or now >= fire.ends {
    expect refusal == "not_burning" and exercise == before
  } else if most_drops(before, was, index) == 0 {
    expect refusal == "cannot_serve" and exercise == before
  } else {
    sent = exercise.assignments[exercise.find(was.number)]
    ahead = sent.flight.stops.filter(stop => stop.task is :drop(_) and stop.leaves > now)
    expect refusal == "" and sent.flight.fire == index and sent.flight.to_base == was.flight.to_base
    expect ahead.size == most_drops(before, was, index) and ahead.all(it => it.task == :drop(index))
    expect before.assignments.all(
      it => it == was or it.pilot is none or exercise.assignments.has(it)
    )
  }
}

// A step of an exercise in which the instructor moves the fleet too.
fn take_command(edit exercise: Exercise, edit rng: Rng, name: Str) {
  fire = rng.below(exercise.scenario.fires.size)
  match rng.below(18) {
    0 => put_out(edit exercise, fire)
    1 => exercise.edit_scenario(it => add_something(edit it, edit rng, name, 3))
    2 => redirect(edit exercise, rng.choice(copy exercise.assignments) else return, fire)
    3 | 4 => exercise.edit_scenario(it => it.fires[fire].is_urgent = not it.fires[fire].is_urgent)
    5..=9 => {
      flying = exercise.assignments.filter(it => it.status(exercise.now) is :airborne)
      was = rng.choice(flying) else return take_step(edit exercise, edit rng, name)
      redirect(edit exercise, was, fire)
    }
    else => take_step(edit exercise, edit rng, name)
  }
}

// The same exercise at the same minute, with this fleet entered in place of its own.
fn entered_again(exercise: Exercise, fleet: [Aircraft]) -> Exercise {
  var fresh = Exercise {
    name: "Drill",
    instructor: "ann",
    scenario: Scenario { ..exercise.scenario, aircraft: [] },
    now: exercise.now,
  }

  fresh.edit_scenario(it => for aircraft in fleet { it.add_aircraft(aircraft) })
  fresh
}

// It's refused just when the time isn't after the duty starts, or a claim would lose its reserve.
fn end_duty(edit exercise: Exercise, index: Size, ends: Minute) {
  before = copy exercise
  var wanted = copy before.scenario
  wanted.aircraft[index].duty_ends = ends
  claims = before.assignments.filter(it => it.pilot is not none)
  duty_left = claims.filter(it => it.flight.aircraft == index).map(it => ends - it.flight.lands)
  status: Int = {
    exercise.set_duty_end(index, ends)
    200
  } catch e {
    e.status
  }

  if ends <= wanted.aircraft[index].duty_starts {
    expect status == 400 and exercise == before
  } else if duty_left.any(left => left < wanted.reserve_minutes) {
    expect status == 409 and exercise == before
  } else if wanted == before.scenario {
    expect status == 200 and exercise == before
  } else {
    expect status == 200 and exercise.scenario == wanted
    expect exercise.assignments.filter(it => it.pilot is not none) == claims
    if claims.is_empty() {
      fresh = entered_again(exercise, wanted.aircraft)
      expect exercise.flights() == fresh.flights()
      for fire in 0..wanted.fires.size { expect exercise.gaps_over(fire) == fresh.gaps_over(fire) }
    }
  }
}

// Most of the times are within a minute of one at which the answer changes.
fn end_some_duty(edit exercise: Exercise, edit rng: Rng) {
  index = rng.below(exercise.scenario.aircraft.size)
  Aircraft { duty_starts, duty_ends, .. } = exercise.scenario.aircraft[index]
  var times: List<Int> = [duty_starts, duty_ends, exercise.now, 1_439, rng.below(1_440)]
  for flight in exercise.flights().filter(it => it.aircraft == index).first_items(4) {
    times.push(flight.lands + exercise.scenario.reserve_minutes)
  }

  ends = Minute.of(one_of(edit rng, times) + between(edit rng, -1, 1)) else return
  end_duty(edit exercise, index, ends)
}

// By the chord through the Earth, which is another formula than the program's.
fn kilometers(a: Position, b: Position) -> F64 {
  (north_a, east_a) = (F64(a.north).to_radians() / 1e6, F64(a.east).to_radians() / 1e6)
  (north_b, east_b) = (F64(b.north).to_radians() / 1e6, F64(b.east).to_radians() / 1e6)
  x = north_a.cos() * east_a.cos() - north_b.cos() * east_b.cos()
  y = north_a.cos() * east_a.sin() - north_b.cos() * east_b.sin()
  2.0 * 6_371.0 * (x.hypot(y).hypot(north_a.sin() - north_b.sin()) / 2.0).asin()
}

// Follows one aircraft through its day. Once a fire is out, a drop in its last minute stands, and
// water that was meant for it may be taken home.
fn expect_flyable(scenario: Scenario, now: Minute, aircraft: Aircraft, flights: [Flight]) {
  var here = scenario.bases[aircraft.base].position
  var time = max(aircraft.duty_starts, scenario.sunrise)
  for flight in flights.sorted_by(it => it.takes_off) {
    expect flight.takes_off >= time
    time = flight.takes_off
    var is_loaded = false
    for stop in flight.stops {
      next = match stop.task {
        :fill(index) => {
          source = scenario.sources[index]
          expect source.suits.has(aircraft.kind) and stop.leaves <= (source.closed_at else 1_440)
          expect not is_loaded and stop.leaves - stop.arrives == aircraft.fill_minutes
          source.position
        }
        :drop(index) => {
          fire = scenario.fires[index]
          expect is_loaded and fire.starts <= stop.leaves
          expect stop.leaves < fire.ends or (stop.leaves == fire.ends and fire.ends <= now)
          fire.position
        }
        :turn(position) => {
          expect stop.leaves == stop.arrives  // Only the last resort of a diversion lingers.
          position
        }
      }

      expect kilometers(here, next) * 60.0 <= F64(aircraft.speed * (stop.arrives - time))
      (here, time) = (next, stop.leaves)
      if stop.task is not :turn(_) { is_loaded = stop.task is :fill(_) }
    }

    base = scenario.bases[flight.to_base]
    expect base.suits.has(aircraft.kind)
    expect not is_loaded or scenario.fires[flight.fire].ends <= now
    expect kilometers(here, base.position) * 60.0 <= F64(aircraft.speed * (flight.lands - time))
    fuel = aircraft.endurance_minutes - (flight.lands - flight.takes_off)
    left = [fuel, aircraft.duty_ends - flight.lands, scenario.sunset - flight.lands]
    expect left.all(minutes => minutes >= scenario.reserve_minutes)
    (here, time) = (base.position, flight.lands + aircraft.refuel_minutes)
  }
}

// How many aircraft count against a place's limit in each minute, if its stops are of this task.
fn crowd(flights: [Flight], task: Task) -> List<Int> {
  var counts = List.filled(1_440, 0)
  for flight in flights {
    stops = flight.stops.filter(stop => stop.task == task)
    if stops.is_empty() { continue }
    for minute in stops[0].arrives..stops[stops.size - 1].leaves { counts[minute] += 1 }
  }

  counts
}

// Tries a flight of one circuit to each minute of each gap, for each aircraft that has no flight.
fn expect_none_idle(exercise: Exercise, index: Size, at_sources: [List<Int>], at_fire: [Int]) {
  (scenario, flights) = (exercise.scenario, exercise.flights())
  fire = scenario.fires[index]
  drops = flights.flat_map(it => it.drops_on(index))
  (first, last) = (drops.min() else return, drops.max() else return)
  open = exercise.gaps_over(index)
    .filter(gap => gap.from >= max(first, exercise.now) and gap.until <= last)
  for number, aircraft in scenario.aircraft {
    if flights.any(it => it.aircraft == number) { continue }
    homes = scenario.bases.filter(base => base.suits.has(aircraft.kind))
    home =
      homes.map(base => minutes(aircraft, fire.position, base.position)).min() else panic("no base")
    for which, source in scenario.sources {
      if source.closed_at is not none or not source.suits.has(aircraft.kind) { continue }
      to_water = minutes(aircraft, scenario.bases[aircraft.base].position, source.position)
      to_fire = minutes(aircraft, source.position, fire.position)
      for gap in open {
        for drop in gap.from + 1..gap.until {
          filled = drop - 1 - to_fire
          takes_off = filled - aircraft.fill_minutes - to_water
          reserve_ends = drop + home + scenario.reserve_minutes
          could_drop = takes_off >= max(exercise.now, max(scenario.sunrise, aircraft.duty_starts))
            and reserve_ends <= takes_off + aircraft.endurance_minutes
            and reserve_ends <= min(aircraft.duty_ends, scenario.sunset)
            and at_sources[which][filled - aircraft.fill_minutes..filled].all(
              it => it < source.limit
            )
            and at_fire[drop - 1] < fire.limit
          expect not could_drop
        }
      }
    }
  }
}

fn minutes(aircraft: Aircraft, from: Position, to: Position) -> Int {
  flying_minutes(from.meters_to(to), aircraft.speed)
}

fn expect_gaps(exercise: Exercise, index: Size) {
  fire = exercise.scenario.fires[index]
  var has_water = List.filled(1_440, false)
  for assignment in exercise.assignments {
    for stop in assignment.flight.stops {
      counts = stop.leaves >= exercise.now or assignment.reported.has(stop.leaves)
      if stop.task == :drop(index) and counts { has_water[stop.leaves] = true }
    }
  }

  var expected = List<Span>(), last = fire.starts
  for minute in fire.starts + 1..=fire.ends {
    if not has_water[minute] and minute < fire.ends { continue }
    if minute - last > fire.pace { expected.push(Span { from: last, until: minute }) }
    last = minute
  }

  expect exercise.gaps_over(index) == expected
}

fn expect_rules_hold(exercise: Exercise) {
  (scenario, flights) = (exercise.scenario, exercise.flights())
  for index, aircraft in scenario.aircraft {
    expect_flyable(scenario, exercise.now, aircraft, flights.filter(it => it.aircraft == index))
  }

  at_sources = List.filled_by(scenario.sources.size, index => crowd(flights, :fill(index)))
  for index, source in scenario.sources { expect at_sources[index].all(it => it <= source.limit) }
  for index, fire in scenario.fires {
    at_fire = crowd(flights, :drop(index))
    expect at_fire.all(it => it <= fire.limit)
    expect_gaps(exercise, index)
    expect_none_idle(exercise, index, at_sources, at_fire)
  }

  for a in exercise.assignments {
    expect a.pilot is not none or a.flight.takes_off >= exercise.now
    for b in exercise.assignments.filter(it => it.number != a.number and it.pilot == a.pilot) {
      expect a.pilot is none
        or a.flight.lands <= b.flight.takes_off
        or b.flight.lands <= a.flight.takes_off
    }
  }
}

// What has been flown stays as it was, and a flight in the air never lands later than it was to.
fn expect_history_kept(before: Exercise, after: Exercise) {
  for was in before.assignments {
    if was.pilot is none or was.flight.takes_off >= before.now { continue }
    now = after.assignments[after.find(was.number)]
    expect now.pilot == was.pilot and now.flight.lands <= was.flight.lands
    expect was.reported.all(drop => now.reported.has(drop) and now.flight.drop_times().has(drop))
    expect was.flight.stops.all(stop => stop.leaves > before.now or now.flight.stops.has(stop))
  }
}

// Routes find an assignment by its number, so a number must never come to mean another flight.
fn expect_numbers_kept(before: Exercise, after: Exercise) {
  expect Set.of(after.assignments.map(it => it.number)).size == after.assignments.size
  expect after.next_number >= before.next_number
  for now in after.assignments {
    expect 1 <= now.number < after.next_number
    if now.number >= before.next_number { continue }
    was = before.assignments[before.find(now.number)]
    expect now.flight == was.flight or (was.pilot is not none and now.is_diverted)
  }
}

// Whatever the step was, nothing is planned again unless the day or a claimed timetable has
// changed.
fn expect_no_needless_change(before: Exercise, after: Exercise) {
  if after.scenario != before.scenario or after.now != before.now { return }
  if before.assignments.all(it => it.pilot is none or after.flights().has(it.flight)) {
    expect after.assignments.map(it => (it.number, it.flight))
      == before.assignments.map(it => (it.number, it.flight))
  }
}

fn expect_sound_step(before: Exercise, after: Exercise) {
  expect_numbers_kept(before, after)
  expect_no_needless_change(before, after)
  expect_rules_hold(after)
  expect_history_kept(before, after)

  // The store would answer 500 if these failed.
  expect safety.is_safe(after.scenario, after.flights()) and after.has_sound_crews()
  expect after.has_claims_in_order() and history.is_kept(before, after)
}

fn play(
  seed: Int,
  fleet: Size,
  steps: Size,
  take_one: fn(edit Exercise, edit Rng, Str) fails error.Error,
) {
  var rng = random.new(u64(seed))
  var exercise = random_exercise(edit rng, fleet)
  for step in 0..steps {
    before = copy exercise
    take_one(edit exercise, edit rng, "step {step}")
    expect_sound_step(before, exercise)
  }
}

test "whatever happens in an exercise, its plan keeps the rules" {
  set_time_limit(120s)
  play(seed: each(0..60), fleet: 5, steps: 40, take_one: take_step)
}

test "the rules hold too when there are more aircraft than the limits have room for" {
  set_time_limit(120s)
  play(seed: each(0..60), fleet: 24, steps: 6, take_one: take_step)
}

test "the rules hold too when the instructor moves the fleet" {
  set_time_limit(120s)
  play(seed: each(0..50), fleet: 5, steps: 40, take_one: take_command)
}

test "the rules hold too when crews go home early or stay on" {
  set_time_limit(120s)
  play(seed: each(0..40), fleet: 5, steps: 40, take_one: (exercise, rng, name) => {
    if rng.below(3) == 0 {
      end_some_duty(edit exercise, edit rng)
    } else {
      take_command(edit exercise, edit rng, name)
    }
  })
}

test "with nothing claimed, a new end of duty is planned as if it had been entered" {
  set_time_limit(120s)
  play(seed: each(0..30), fleet: 5, steps: 12, take_one: (exercise, rng, _) => {
    match rng.below(6) {
      0 => exercise.advance_to(exercise.now + [1, 25, 60][rng.below(3)])
      1 => exercise.edit_scenario(it => it.fires[0].is_urgent = not it.fires[0].is_urgent)
      else => end_some_duty(edit exercise, edit rng)
    }
  })
}

test "a source may close just after the day's first takeoff, before any fire has started" {
  set_time_limit(120s)

  var rng = random.new(u64(each(0..200)))
  var exercise = random_exercise(edit rng, fleet: 3)
  for edit fire in exercise.scenario.fires { fire.starts = 800 }
  exercise.replan()
  first = exercise.assignments.min_by(it => it.flight.takes_off) else return
  exercise.claim_for("tom", first.number)
  exercise.advance_to(first.flight.takes_off + between(edit rng, 1, 3))

  before = copy exercise
  close(edit exercise, :source(first.flight.sources()[0]))
  expect_sound_step(before, exercise)
}

fn one_of<T: Copy>(edit rng: Rng, choices: [T]) -> T { choices[rng.below(choices.size)] }

// Its numbers are at the ends of what can be entered, and it may lie over a pole or the date line.
fn extreme_exercise(edit rng: Rng) -> Exercise {
  (lat, lon) = one_of(edit rng, [(39.5, -8.0), (90.0, 0.0), (-90.0, 180.0), (0.0, 180.0)])
  degrees = one_of(edit rng, [0.0, 0.001, 0.2, 2.0, 40.0])
  places = List.filled_by(7, _ => {
    (north, east) = (lat + (rng.float() - 0.5) * degrees, lon + (rng.float() - 0.5) * degrees)
    if north.abs() > 90.0 {
      Position(2.0 * lat - north, rng.float() * 360.0 - 180.0)
    } else {
      Position(north, if east > 180.0 { east - 360.0 } else { east })
    }
  })

  now = one_of(edit rng, [0, 720, 1_300, 1_430])
  reserve_minutes = one_of(edit rng, [0, 0, 1, 240])
  var scenario = Scenario { sunrise: 0, sunset: 1_439, reserve_minutes }
  suits = Kind.all.map(kind => kind)
  for index, position in places {
    (name, limit) = ("{index}", one_of(edit rng, [1, 2, 80]))
    pace = one_of(edit rng, [1, 30, 720])
    match index {
      0 | 1 => scenario.add_base(Base { name, position, suits })
      2 | 3 => scenario.add_fire(Fire { name, position, limit, pace, starts: 0, ends: 1_439 })
      else => scenario.add_source(Source { name, position, suits, limit })
    }
  }

  for index in 0..3 {
    scenario.add_aircraft(Aircraft {
      ..amphibian("{index}"),
      base: rng.below(2),
      speed: one_of(edit rng, [50, 333, 1_000, 1_000]),
      endurance_minutes: min(reserve_minutes + one_of(edit rng, [2, 60, 720, 720]), 720),
      fill_minutes: one_of(edit rng, [1, 1, 20, 700]),
      refuel_minutes: one_of(edit rng, [20, 720]),
      duty_starts: 0,
      duty_ends: 1_439,
    })
  }

  with_offers(Exercise { name: "Drill", instructor: "ann", scenario, now })
}

fn fly_a_while(edit exercise: Exercise, edit rng: Rng) {
  for offer in copy exercise.assignments {
    exercise.claim_for("pilot {offer.flight.aircraft}", offer.number)
  }

  exercise.advance_to(min(exercise.now + one_of(edit rng, [0, 1, 1, 5, 100]), 1_439))
}

// The proofs don't rule out a panic, which would refuse a closure too.
test "sources may close again and again, anywhere on Earth and at the ends of every range" (
  seed: u64,
) {
  set_time_limit(120s)

  var rng = random.new(seed)
  var exercise = extreme_exercise(edit rng)
  for _ in 0..6 {
    fly_a_while(edit exercise, edit rng)
    before = copy exercise
    source = rng.below(3)
    close(edit exercise, :source(source))
    expect_sound_step(before, exercise)
    if rng.below(3) > 0 {
      exercise.edit_scenario(it => it.sources[source].closed_at = none)
    }
  }
}

test "flights may be redirected and sent home anywhere on Earth, at the ends of every range" (
  seed: u64,
) {
  set_time_limit(120s)

  var rng = random.new(seed)
  var exercise = extreme_exercise(edit rng)
  for fire in 0..2 {
    for _ in 0..2 {
      fly_a_while(edit exercise, edit rng)
      for was in exercise.assignments.filter(it => it.status(exercise.now) is :airborne) {
        before = copy exercise
        redirect(edit exercise, was, 1 - was.flight.fire)
        expect_sound_step(before, exercise)
      }
    }

    fly_a_while(edit exercise, edit rng)
    before = copy exercise
    put_out(edit exercise, fire)
    expect_sound_step(before, exercise)
  }
}

test "a duty may change anywhere on Earth, at the ends of every range" (seed: u64) {
  set_time_limit(120s)

  var rng = random.new(seed)
  var exercise = extreme_exercise(edit rng)
  for step in 0..6 {
    if step == 3 { fly_a_while(edit exercise, edit rng) }
    before = copy exercise
    end_some_duty(edit exercise, edit rng)
    expect_sound_step(before, exercise)
  }
}

test "a withdrawn claim's number is gone, even if the same flight is offered again" {
  // The aircraft serves one fire from the lake, and later another from the river.
  var scenario = valley(1)
  scenario.fires[0].ends = 660
  scenario.sources.push(lake("River", 20))
  scenario.fires.push(Fire { ..scenario.fires[0], position: north(22), starts: 900, ends: 960 })
  var exercise = with_offers(Exercise { name: "Drill", instructor: "ann", scenario, now: 540 })
  later = exercise.assignments[1].flight
  for number in [1, 2] { exercise.claim_for("tom", number) }

  expect exercise.close_source(0).withdrawn == [1, 2] and exercise.flights().has(later)
  expect exercise.find(each(1, 2)) fails error.Error { status: 410, .. }
}

test "a full class and a full list refuse one more" {
  var exercise = Exercise { name: "Drill", instructor: "ann", scenario: valley(80), now: 600 }
  for index in 0..200 { exercise.enroll("trainee {index}") }
  exercise.enroll("trainee 0")
  expect exercise.enroll("one more") fails error.Error { status: 409, .. }
  expect exercise.scenario.add_aircraft(amphibian("one more")) fails error.Error { status: 409, .. }
}
