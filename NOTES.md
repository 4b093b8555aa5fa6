# Notes

## Rules that must always hold

None of these is bent to keep the pace.

1. Every assignment reaches a base with the reserve left: of fuel, of duty time and of daylight.
2. An aircraft is only sent to water that suits it, and never to water that has closed.
3. No source or fire has more aircraft at once than its limit.
4. An aircraft is never in two places, and is refueled between flights. A pilot has one aircraft
   at a time, and an aircraft has one pilot.
5. The gap report hides no stretch without water that is longer than the requested pace.
6. Only the people in an exercise see it. Only its instructor changes the scenario, and only the
   pilot who claimed an assignment reports its drops.
7. Between a fire's first and last planned drops, no gap lies wholly ahead of the clock while an
   aircraft with no assignment all day could drop within it, inside its reserve and every limit, by
   flying straight from its base to the water, the fire and a base. A day at the cap of 1,000
   assignments is excepted.
8. Only a closure, a redirect or putting a fire out changes or withdraws a claimed flight. One in
   the air then keeps its reserve and every limit, and lands at its planned base, no later. Nothing
   that was flown or reported changes, and every drop counts for just the fire that it fell on.
9. A command that's refused changes nothing. If the server or its disk fails while saving one, it's
   saved whole or not at all.
10. Urgent fires come first, even when they can't keep their pace. They have no gap that they
    wouldn't have, with the same claims, if the other fires were offered nothing. A gap that they
    have anyway at either end of the day may grow by 5 minutes at most.
11. With nothing claimed, changing when a crew's duty ends gives the offers and gaps that entering
    the aircraft with that time would, apart from their numbers.

## Other rules

### Flights

- Flights go by the great circle in still air, and each leg is rounded up to whole minutes. A drop
  takes one minute. Fuel is counted in minutes, at one rate.
- An aircraft starts the day at its base with full tanks, and takes `refuel_minutes` after every
  landing. Duty hours belong to the aircraft's crew, and not to the trainee who plays them.
- An aircraft counts against the limit of a source or a fire from its first arrival there until it
  leaves for the last time, including the minutes between circuits, or at another fire. No aircraft
  circles to wait for room.
- An offer serves one fire, and lands at the base that suits the aircraft and was nearest that fire
  when it was planned. One that's fitted in before an urgent flight lands where that one takes off.
  Nothing takes off before sunrise or its duty, and no flight is made just to move an aircraft.
- Nothing drops on a fire before it starts or once it has ended. A diverted aircraft that would be
  early takes longer over the leg to its new water.

### Choosing a plan

Apart from rule 10, these are aims. README.md's known limits say where the search misses them.

- Plans are compared by the squares of the minutes by which gaps exceed the pace, which favors
  several short gaps to one long one. The hours in which enough aircraft are on duty to keep the
  pace come first, and drops are spread out at a slower pace only outside them. Time that no
  aircraft can cover only breaks ties, and a plan may give up 5 minutes at either end of the day to
  keep the pace in between.
- Ending a long wait comes before the squares, so that asking for a faster pace shouldn't leave a
  fire dry for hours that a slower one would serve. A plan that leaves a fire overdue for more than
  an hour, while aircraft could cover it, loses to one that cuts the longest such wait by over a
  fifth. But a pace that's kept while there are enough aircraft is given up only to more than halve
  a wait of over 90 minutes.
- To keep a pace, a plan may drop more often than was asked, or send flights of a single circuit
  where a limit leaves no room for longer ones.
- Urgent fires count alike among themselves, and so do the others. As far as rule 10 allows, a day
  that keeps every pace unmarked should still keep them when a fire is marked.
- Once something is claimed, a replan keeps the old offers, and may add to them, if they can all
  still be flown and are the better plan by these comparisons. So a new aircraft or a later duty
  changes the offers only for a plan that compares as well, though it may be worse for some fire.

### Claims and reports

- An offer can be claimed up to and including the minute of its takeoff. Once the clock passes an
  unclaimed one, the offers are replanned. An offer that changes gets a new number, and so does a
  flight that's offered again after it was withdrawn.
- An aircraft's assignments are claimed in order, and it's offered no flight before a claimed one.
  Until its claims have all landed, their pilot can't claim another aircraft, and nobody else can
  claim that one.
- Giving back a claim gives back that pilot's later ones. So does being dismissed or closing the
  account. What's given back is offered as it was, with no replanning.
- A dismissed pilot's flight in the air flies on, and its drops are still expected. That pilot can
  report them once enrolled again, and nobody else can.
- A claimed aircraft keeps to its timetable by the exercise's clock, whether or not its drops are
  reported. A drop can be reported at any later time, and plans don't make up for one that isn't.

### The instructor's commands

- Asking for what's already so succeeds and changes nothing, not even an offer's number. That goes
  for closing or reopening a source, marking or unmarking a fire, putting out one that has ended,
  redirecting a flight to its present fire, naming the time at which a duty already ends, and a
  pilot's second report of a drop.
- At a closure, a claim that needs the source and hasn't taken off is withdrawn, with its pilot's
  later claims. One in the air loses an unfinished fill, and drops what it has on board. It carries
  on at the same fire from the source that gives it the most drops, or else goes to its base.
- A redirected flight turns where it is, loses an unfinished fill, and takes any water on board
  straight to the new fire. Then it carries on as after a closure. It keeps its number and its
  pilot, its circuits go on counting, and other claims stay.
- A redirect gets 404 or 410 for the assignment, then 400 for an unknown fire, and then 409
  `not_airborne`. For any fire but its present one, it then gets 409 `not_burning` if that hasn't
  started or has ended, and 409 `cannot_serve` if the flight could make no drop there. That includes
  a loaded flight that would find the fire full.
- Putting a fire out makes it end at the present minute, and start then too if it hadn't started.
  It's never refused because of the plan. A drop that's finished by that minute stands. A flight
  with a drop still to make there goes straight to its base, with any water on board, and shows as
  diverted. Claims on the fire that haven't taken off are withdrawn, as at a closure.
- A crew's duty can be set to end at any time after it starts that leaves its claims their reserve,
  even one that the clock has passed. Their minutes of duty left then count to the new time, and the
  offers are replanned from the present minute.

### Entries and accounts

- Entries can't be removed, or edited except by those commands. A new fire can't be entered as
  urgent. Names are unique within a list, ignoring case and how an accent was typed.
- The name of a source, a fire or an aircraft has to fit in a path. So it can't have a control
  character such as a tab, and no part of it between `/`, `\` or `;` can be just `.` or `..`. Nor
  can the whole name be just U+FFFD. Anything that was saved with such a name is still in the plan,
  but no path finds it.
- A trainee leaves an exercise only by being dismissed or closing their account. Closing an account
  deletes the exercises that it ran, one at a time, after the reply.
- When a trainee is dismissed, or their exercise is deleted, repeating any of their earlier writes
  by its idempotency key gets 409 `already_done` in place of the old reply.
- An instructor has at most 100 exercises. Each has at most 200 trainees, 40 bases, 40 sources,
  20 fires, 80 aircraft and 1,000 assignments. If a day would take more assignments, its end is
  left unplanned and shows as a gap.
