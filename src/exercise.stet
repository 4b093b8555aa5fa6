// One exercise: its people, its scenario and its clock. Nothing here uses a port.
import error
import ./clock { Minute }
import ./scenario { Name, Scenario }

const max_trainees = 200

pub data Exercise {
  name: Name,
  instructor: Text,
  scenario: Scenario,
  now: Minute,
  trainees: Set<Text> = Set(),  // The instructor and the trainees are members' ids.
}

pub fn Exercise.includes(self, person: Str) -> Bool {
  person == @instructor or @trainees.has(person)
}

pub fn Exercise.enroll(edit self, person: Str) {
  if @includes(person) { return }
  if @trainees.size >= max_trainees {
    fail error.conflict("an exercise has at most {max_trainees} trainees", code: "too_many")
  }

  @trainees.add(person)
}

pub fn Exercise.dismiss(edit self, trainee: Str) { @trainees.retain(person => person != trainee) }
