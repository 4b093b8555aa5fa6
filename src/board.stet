// What everyone in an exercise reads: the assignments, and the gaps to expect over each fire.
import json { Json }
import server/http { SignedIn }
import server/members { Members }
import server/verbs { Verbs }
import ./access
import ./clock { ClockTime, Span }
import ./exercise { Assignment, Exercise, Status }
import ./flight { Flight, Stop, drop_minutes }
import ./geography { flying_minutes }
import ./state { database }

pub fn add_routes(edit router: http.Router<Text>) {
  router.read("GET /exercises/:id/assignments", list)
  router.read("GET /exercises/:id/assignments/:number", show)
  router.read("GET /exercises/:id/gaps", show_gaps)
}

data MinutesLeft { fuel: Int, duty: Int, daylight: Int }

pub data AssignmentView is Json {
  number: Int,
  status: Status,
  pilot: Text?,
  aircraft: Text,
  fire: Text,
  sources: List<Text>,
  circuits: Int,
  drops_reported: Int,
  refuels_early: Bool,
  diverted: Bool,
  from: Text,
  takes_off: ClockTime,
  to: Text,
  lands: ClockTime,
  minutes_left_on_landing: MinutesLeft,
  timetable: List<StopView>? = none,  // Lists leave it out.
}

type TaskName = fill | drop | turn

data StopView {
  task: TaskName,
  place: Text?,
  lat: F64,
  lon: F64,
  arrives: ClockTime,
  leaves: ClockTime,
  circuit: Int?,  // Only a drop has these two.
  reported: Bool?,
}

fn summary(exercise: Exercise, assignment: Assignment, people: Members) -> AssignmentView {
  (scenario, flight) = (exercise.scenario, assignment.flight)
  aircraft = scenario.aircraft[flight.aircraft]
  fuel = aircraft.endurance_minutes - (flight.lands - flight.takes_off)
  AssignmentView {
    number: assignment.number,
    status: assignment.status(exercise.now),
    pilot: if assignment.pilot is some(id) { people.get(id)?.name } else { none },
    aircraft: aircraft.name,
    fire: scenario.fires[flight.fire].name,
    sources: flight.sources().map(source => scenario.sources[source].name),
    circuits: flight.drop_times().size,
    drops_reported: assignment.reported.size,
    refuels_early: refuels_early(exercise, flight, fuel - scenario.reserve_minutes),
    diverted: assignment.is_diverted,
    from: scenario.bases[flight.from_base].name,
    takes_off: ClockTime(flight.takes_off),
    to: scenario.bases[flight.to_base].name,
    lands: ClockTime(flight.lands),
    minutes_left_on_landing: MinutesLeft {
      fuel,
      duty: aircraft.duty_ends - flight.lands,
      daylight: scenario.sunset - flight.lands,
    },
  }
}

// True if the aircraft has the fuel for one more circuit, but goes to get ready for a later flight.
fn refuels_early(exercise: Exercise, flight: Flight, spare_fuel: Int) -> Bool {
  [.., drop] = flight.stops else return false
  fill = flight.stops.last_where(stop => stop.task is :fill(_)) else return false

  // The timetable doesn't show this leg if the aircraft was redirected on its way.
  (scenario, aircraft) = (exercise.scenario, exercise.scenario.aircraft[flight.aircraft])
  leg = flying_minutes(fill.position(scenario).meters_to(drop.position(scenario)), aircraft.speed)
  period = aircraft.fill_minutes + 2 * leg + drop_minutes
  drop.task is :drop(_) and spare_fuel >= period and exercise.assignments.any(other => {
    other.flight.aircraft == flight.aircraft and other.flight.takes_off > flight.lands
  })
}

pub fn details(exercise: Exercise, number: Int, people: Members) -> AssignmentView {
  assignment = exercise.assignments[exercise.find(number)]
  timetable = assignment.flight.stops.map(stop => stop_view(exercise, assignment, stop))
  AssignmentView { ..summary(exercise, assignment, people), timetable }
}

fn stop_view(exercise: Exercise, assignment: Assignment, stop: Stop) -> StopView {
  (scenario, flight) = (exercise.scenario, assignment.flight)
  (task, place): (TaskName, Text?) = match stop.task {
    :fill(source) => (:fill, scenario.sources[source].name)
    :drop(fire) => (:drop, scenario.fires[fire].name)
    :turn(_) => (:turn, none)
  }

  circuit = if stop.task is :drop(_) { flight.drop_times().find(stop.leaves) } else { none }
  position = stop.position(scenario)
  StopView {
    task,
    place,
    lat: position.latitude(),
    lon: position.longitude(),
    arrives: ClockTime(stop.arrives),
    leaves: ClockTime(stop.leaves),
    circuit: circuit.map(index => index + 1),
    reported: circuit.map(_ => assignment.reported.has(stop.leaves)),
  }
}

data Assignments is Json { now: ClockTime, assignments: List<AssignmentView> }

fn list(caller: SignedIn<Text>, id: Str) -> Assignments {
  exercise = access.exercise(database.state(), caller, id)
  people = database.members()
  var assignments = exercise.assignments.map(assignment => summary(exercise, assignment, people))
  assignments.sort_by(view => (view.takes_off.minute, view.number))
  Assignments { now: ClockTime(exercise.now), assignments }
}

fn show(caller: SignedIn<Text>, id: Str, number: Int) -> AssignmentView {
  details(access.exercise(database.state(), caller, id), number, database.members())
}

data GapView { from: ClockTime, until: ClockTime, minutes: Int }
data FireGaps { fire: Text, drop_every_minutes: Int, drops: Int, gaps: List<GapView> }
data GapReport is Json { now: ClockTime, fires: List<FireGaps> }

// Each fire is listed with just its gaps, in order.
spec fn GapReport.is_true_of(self, exercise: Exercise) -> Bool {
  @now.minute == exercise.now
    and @fires.size == exercise.scenario.fires.size
    and every index, told in @fires { told.is_true_of(exercise, index) }
}

spec fn FireGaps.is_true_of(self, exercise: Exercise, index: Size) -> Bool {
  fire = exercise.scenario.fires.get(index) else return false
  are_real = every gap in @gaps {
    exercise.is_gap(index, gap.from.minute, gap.until.minute)
      and gap.minutes == gap.until.minute - gap.from.minute
  }

  none_is_hidden = every dry: Span {
    if exercise.is_gap(index, dry.from, dry.until) {
      any gap in @gaps {
        gap.from.minute <= dry.from and dry.until <= gap.until.minute
      }
    }
  }

  are_in_order = every i in 1..@gaps.size { @gaps[i - 1].until.minute <= @gaps[i].from.minute }
  @fire == fire.name
    and @drop_every_minutes == fire.pace
    and are_real
    and none_is_hidden
    and are_in_order
}

fn show_gaps(caller: SignedIn<Text>, id: Str) -> GapReport {
  claim if succeeds {
    any access.exercise(_, _, asked) returned exercise {
      asked == id and result.is_true_of(exercise)
    }
  }

  claim if access.exercise returned _ { succeeds }

  exercise = access.exercise(database.state(), caller, id)
  fires = List.filled_by(exercise.scenario.fires.size, index => fire_gaps(exercise, index))
  GapReport { now: ClockTime(exercise.now), fires }
}

fn fire_gaps(exercise: Exercise, index: Size) -> FireGaps {
  claim result.is_true_of(exercise, index)

  fire = exercise.scenario.fires[index]
  gaps = exercise.gaps_over(index).map(gap => GapView {
    from: ClockTime(gap.from),
    until: ClockTime(gap.until),
    minutes: gap.until - gap.from,
  })

  drops = exercise.drops_on(index).size
  FireGaps { fire: fire.name, drop_every_minutes: fire.pace, drops, gaps }
}
