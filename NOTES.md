# Notes

## Open questions

- **Does the reserve apply to duty time and daylight, or only to fuel?** The safer reading is
  built: one reserve, in minutes, has to be left of all three on landing.
- **When is an aircraft "assigned" to a source or a fire?** Here it counts from its first arrival
  there until it leaves for the last time, including the minutes between circuits.
- **Can a pilot run late?** Not here. A claimed aircraft keeps to its timetable by the exercise's
  clock. A pilot reports a drop or doesn't, and a report never moves a landing.

## Rules that must always hold

1. Every assignment gets me to a base with the reserve left: of fuel, of duty time and of daylight.
2. I'm only sent to water that suits my aircraft, and never to water that has closed.
3. No source or fire has more aircraft at once than its limit.
4. An aircraft is never in two places, and is refueled between flights. A pilot has one aircraft
   at a time, and an aircraft has one pilot.
5. The gap report hides no stretch without water that is longer than the requested pace.
6. Only the people in an exercise see it. Only its instructor changes the scenario, and only the
   pilot who claimed an assignment reports its drops.
