# Notes

## Open questions

- **May an aircraft circle to wait for room?** Not here. In rule 7, "could drop" means by a flight
  that goes straight from its base to the water, the fire and a base, as every assignment does.
- **Should a member have to agree to be enrolled?** Today any instructor enrolls anyone, who can't
  leave without closing their account. So a stranger can fill a member's list of exercises, or enroll
  and dismiss them so that their repeated writes get 409. Invitations would stop both.
- **Who may join?** Today anyone, and one account's 100 exercises can take about 160 MB of memory.
  Each replan also holds up everyone's writes for up to 0.2 s. Before the service is open to the
  public, it needs a code for joining, or quotas.
- **Should an email address do as a name?** Today it's refused, since no mail is sent to confirm it.
  Allowing it would let whoever types an address first be enrolled in its owner's place.
- **Who reports the drops of a pilot who was dismissed in the air?** Today nobody can, so each is
  expected until its minute and then shows as a gap. The instructor could take the flight over.
- **Should the plan make up for a drop that wasn't reported?** Today the gap is shown, but offers are
  planned as if the drop was made, since its report may still come.

## Rules that must always hold

1. Every assignment gets me to a base with the reserve left: of fuel, of duty time and of daylight.
2. I'm only sent to water that suits my aircraft, and never to water that has closed.
3. No source or fire has more aircraft at once than its limit.
4. An aircraft is never in two places, and is refueled between flights. A pilot has one aircraft
   at a time, and an aircraft has one pilot.
5. The gap report hides no stretch without water that is longer than the requested pace.
6. Only the people in an exercise see it. Only its instructor changes the scenario, and only the
   pilot who claimed an assignment reports its drops.
7. Between a fire's first and last planned drops, no gap lies wholly ahead of the clock while an
   aircraft with no assignment all day could drop within it, inside its reserve and every limit. A
   day at the cap of 1,000 assignments is excepted.
8. No safety rule is bent, and no gap hidden, to keep the pace.
9. Nothing but a closure changes a claimed timetable, and a closure leaves what was flown as it was.

## Other rules

- One reserve, in minutes, applies to fuel, duty time and daylight.
- An aircraft counts against the limit of a source or a fire from its first arrival there until it
  leaves for the last time, including the minutes between circuits.
- A claimed aircraft keeps to its timetable by the exercise's clock. A pilot reports a drop or
  doesn't, and a report never moves a landing.
- Flights go by the great circle in still air, and each leg is rounded up to whole minutes. A drop
  takes one minute. Fuel is counted in minutes, at one rate.
- An aircraft starts the day at its base with full tanks, and takes `refuel_minutes` after every
  landing. Duty hours belong to the aircraft's crew, and not to the trainee who plays them.
- An assignment serves one fire, and lands at the base nearest that fire that suits the aircraft.
  Nothing takes off before sunrise or its duty, and no flight is made just to move an aircraft.
- Plans are compared by the squares of the minutes by which gaps exceed the pace, which favors several
  short gaps to one long one. All fires count alike.
- The hours in which enough aircraft are on duty to keep the pace come first, and drops are spread
  out at a slower pace only outside them. Time that no aircraft can cover, before the first can
  arrive or after the last must leave, only breaks ties, though it's still reported as a gap. A plan
  may give up 5 minutes at either end to keep the pace in between.
- To keep a pace, a plan may drop more often than was asked, or send flights of a single circuit
  where a limit leaves no room for longer ones.
- `refuels_early` means that the aircraft has fuel for another circuit, and flies again later.
- A gap runs from drop to drop, or from the fire's start, or to its end. Offers count as if they
  will be claimed. A drop whose minute has passed counts only if it was reported, which can be done
  at any later time. A second report of it changes nothing.
- An offer can be claimed up to and including the minute of its takeoff. Once the clock passes an
  unclaimed one, the offers are replanned. An offer that changes gets a new number.
- An aircraft's assignments are claimed in order. Until they have all landed, their pilot can't
  claim another aircraft, and nobody else can claim that one. It's offered no flight before a
  claimed one.
- Giving back a claim gives back that pilot's later ones. So does being dismissed or closing the
  account, though a flight in the air flies on. What's given back is offered as it was, with no
  replanning. Closing an account deletes the exercises that it ran, one at a time, after the reply.
- Only a closure changes a claimed assignment. One that hasn't taken off is withdrawn, with its
  pilot's later claims. One in the air drops what it has on board, and carries on at the same fire
  from the source that gives it the most drops, or else goes to its base. It never waits for room,
  and never lands later or elsewhere than planned. A fill that's unfinished at the closure is lost.
  If the same flight is offered again after a withdrawal, it has a new number.
- Nothing drops on a fire before it starts or once it has ended. A diverted aircraft that would be
  early takes longer over the leg to its new water.
- When a trainee is dismissed, or their exercise is deleted, repeating any of their earlier writes
  by its idempotency key gets 409 `already_done` in place of the old reply.
- Entries can't be edited or removed. Their names are unique within a list, ignoring case.
- A source's name has to fit in the path that closes it. So it can't have a control character such
  as a tab, and no part of it between `/`, `\` or `;` can be just `.` or `..`.
- An instructor has at most 100 exercises. Each has at most 200 trainees, 40 bases, 40 sources,
  20 fires, 80 aircraft and 1,000 assignments. If a day would take more assignments, its end is
  left unplanned and shows as a gap.
