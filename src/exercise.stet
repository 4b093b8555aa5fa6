// One exercise: its people, its scenario, its clock and its assignments. Nothing here uses a port.
import error
import ./clock { Minute, Span }
import ./flight { Flight }
import ./gaps
import ./planner
import ./scenario { Name, Scenario }

const max_trainees = 200

pub data Assignment { number: Int, flight: Flight }

pub data Exercise {
  name: Name,
  instructor: Text,
  scenario: Scenario,
  now: Minute,
  trainees: Set<Text> = Set(),         // The instructor and the trainees are members' ids.
  assignments: List<Assignment> = [],  // Each aircraft's are in the order that it flies them.
  next_number: Int = 1,
}

pub fn Exercise.includes(self, person: Str) -> Bool {
  person == @instructor or @trainees.has(person)
}

pub fn Exercise.enroll(edit self, person: Str) {
  if @includes(person) { return }
  if @trainees.size >= max_trainees {
    fail error.conflict("an exercise has at most {max_trainees} trainees", code: "too_many")
  }

  @trainees.add(person)
}

pub fn Exercise.dismiss(edit self, trainee: Str) { @trainees.retain(person => person != trainee) }

pub fn Exercise.flights(self) -> List<Flight> { @assignments.map(it => it.flight) }

// Returns the index of the assignment with this number.
pub fn Exercise.find(self, number: Int) -> Size {
  @assignments.find_where(it => it.number == number) else {
    if not (1 <= number < @next_number) { fail error.not_found() }
    fail error.new(
      410,
      "the plan has changed, and that assignment was withdrawn",
      code: "withdrawn",
    )
  }
}

pub fn Exercise.edit_scenario(edit self, make_edit: fn(edit Scenario) fails error.Error) {
  make_edit(edit @scenario)
  @replan()
}

// Replaces the offers. One that comes out the same keeps its number, and no number is used twice,
// so a pilot never claims a flight other than the one that they read.
fn Exercise.replan(edit self) {
  offers = replace(edit @assignments, [])
  for flight in planner.plan(@scenario, @now, @flights()) {
    number = offers.first_where(offer => offer.flight == flight)?.number else @next_number
    if number == @next_number { @next_number += 1 }
    @assignments.push(Assignment { number, flight })
  }
}

pub fn Exercise.drops_on(self, fire: Size) -> List<Minute> {
  @assignments.filter(it => it.flight.fire == fire).flat_map(it => it.flight.drop_times())
}

pub fn Exercise.gaps_over(self, index: Size) -> List<Span> {
  fire = @scenario.fires[index]
  gaps.find(@drops_on(index), Span { from: fire.starts, until: fire.ends }, fire.pace)
}
