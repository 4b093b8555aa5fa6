# Notes

## Open questions

- **Should an urgent fire that can't keep its pace still come before a fire that goes dry?** Rules
  11 and 13 clash there. Take README.md's two fires, eight aircraft and only Cabril, with room for
  one, and mark just Sertã. Any turn for Village lengthens one of Sertã's gaps, so today rule 11
  wins, and Village waits over two hours. With both marked, or neither, they share the water.
- **May ending a long wait cost a plan some of its score?** The squares alone would leave a fire dry
  for hours to save a few minutes elsewhere, against rule 13. So today the longest wait is compared
  first, as below. That holds too when a new aircraft or a later duty replaces the offers.

## Rules that must always hold

1. Every assignment gets me to a base with the reserve left: of fuel, of duty time and of daylight.
2. I'm only sent to water that suits my aircraft, and never to water that has closed.
3. No source or fire has more aircraft at once than its limit.
4. An aircraft is never in two places, and is refueled between flights. A pilot has one aircraft
   at a time, and an aircraft has one pilot.
5. The gap report hides no stretch without water that is longer than the requested pace.
6. Only the people in an exercise see it. Only its instructor changes the scenario, and only the
   pilot who claimed an assignment reports its drops.
7. Between a fire's first and last planned drops, no gap lies wholly ahead of the clock while an
   aircraft with no assignment all day could drop within it, inside its reserve and every limit. A
   day at the cap of 1,000 assignments is excepted.
8. No safety rule is bent, and no gap hidden, to keep the pace.
9. Only a closure, a redirect or putting a fire out changes a claimed timetable. Nothing that was
   flown or reported changes, and every drop counts for just the fire that it fell on.
10. A flight that's diverted, redirected or sent home keeps its reserve and every limit, and lands
    at its planned base, no later. A refused command changes nothing.
11. Offers to other fires never cost urgent fires a pace that they would keep, with the same claims,
    if the other fires were offered nothing. So they gain no gap. Short of that, a day that keeps
    every pace unmarked still keeps them when a fire is marked.
12. With nothing claimed, changing when a crew's duty ends gives the offers and gaps that entering
    the aircraft with that time would, apart from their numbers. A request to change it that doesn't
    answer 200 changes nothing, unless the server or its disk fails while saving it. It's then saved
    whole or not at all.
13. Asking for a faster pace doesn't leave a fire dry for hours when the same fleet, asked for a
    slower one, serves every fire. Rule 11 comes first.

## Other rules

- One reserve, in minutes, applies to fuel, duty time and daylight.
- An aircraft counts against the limit of a source or a fire from its first arrival there until it
  leaves for the last time, including the minutes between circuits, or at another fire.
- No aircraft circles to wait for room. In rule 7, "could drop" means by a flight that goes straight
  from its base to the water, the fire and a base.
- A claimed aircraft keeps to its timetable by the exercise's clock. A pilot reports a drop or
  doesn't, and a report never moves a landing.
- Flights go by the great circle in still air, and each leg is rounded up to whole minutes. A drop
  takes one minute. Fuel is counted in minutes, at one rate.
- An aircraft starts the day at its base with full tanks, and takes `refuel_minutes` after every
  landing. Duty hours belong to the aircraft's crew, and not to the trainee who plays them.
- An offer serves one fire, and lands at the base that suits the aircraft and was nearest that fire
  when it was planned. One that's fitted in before an urgent flight lands where that one takes off.
  Nothing takes off before sunrise or its duty, and no flight is made just to move an aircraft.
- Plans are compared by the squares of the minutes by which gaps exceed the pace, which favors
  several short gaps to one long one. But a plan that leaves a fire overdue for more than an hour,
  while aircraft could cover it, loses to one that cuts the longest such wait by over a fifth.
- Urgent fires come first in the offers, and count alike among themselves. The other fires get
  what's left, and count alike too. Marking or unmarking a fire changes no claim, and a new fire
  can't be entered as urgent.
- An urgent fire gives up time to another only at an end of the day where it would have a gap
  anyway, and then 5 minutes at most. Otherwise rule 11 wins.
- The hours in which enough aircraft are on duty to keep the pace come first, and drops are spread
  out at a slower pace only outside them. Time that no aircraft can cover, before the first can
  arrive or after the last must leave, only breaks ties, though it's still reported as a gap. A plan
  may give up 5 minutes at either end to keep the pace in between. A pace that's kept through those
  hours is given up only to more than halve a wait of over 90 minutes.
- To keep a pace, a plan may drop more often than was asked, or send flights of a single circuit
  where a limit leaves no room for longer ones. When it can't be kept, fires may take turns, with
  flights of one circuit or a few.
- `refuels_early` means that the aircraft has fuel for another circuit, and flies again later.
- A gap runs from drop to drop, or from the fire's start, or to its end. Offers count as if they
  will be claimed. A drop whose minute has passed counts only if it was reported, which can be done
  at any later time. A second report of it changes nothing. Plans don't make up for an unreported
  drop.
- An offer can be claimed up to and including the minute of its takeoff. Once the clock passes an
  unclaimed one, the offers are replanned. An offer that changes gets a new number.
- Once something is claimed, a replan keeps the old offers, and may add to them, if they can all
  still be flown and make the better plan. So a new aircraft or a later duty never makes the plan
  worse.
- An aircraft's assignments are claimed in order. Until they have all landed, their pilot can't
  claim another aircraft, and nobody else can claim that one. It's offered no flight before a
  claimed one.
- Giving back a claim gives back that pilot's later ones. So does being dismissed or closing the
  account, though a flight in the air flies on. What's given back is offered as it was, with no
  replanning. A dismissed pilot can report that flight's drops once enrolled again, and nobody else
  can. Closing an account deletes the exercises that it ran, one at a time, after the reply.
- At a closure, a claim that needs the source and hasn't taken off is withdrawn, with its pilot's
  later claims. One in the air drops what it has on board, and carries on at the same fire
  from the source that gives it the most drops, or else goes to its base. It never waits for room,
  and never lands later or elsewhere than planned. A fill that's unfinished at the closure is lost.
  If the same flight is offered again after a withdrawal, it has a new number.
- A redirected flight turns where it is, loses an unfinished fill, and takes any water on board
  straight to the new fire. Then it carries on as after a closure. It keeps its number, pilot,
  finished stops and reports, its circuits go on counting, and other claims stay. It lands no later
  than its present landing, even if an earlier change brought that forward.
- A redirect gets 404 or 410 for the assignment, then 400 for an unknown fire, and then 409
  `not_airborne`. Naming the present fire changes nothing. Any other gets 409 `not_burning` if it
  hasn't started or has ended, and 409 `cannot_serve` if the flight could make no drop there. That
  includes a loaded flight that would find the fire full.
- Putting a fire out makes it end at the present minute, for good, and start then too if it hadn't
  started. One that has already ended stays as it is. A drop that's finished by that minute stands.
  A flight with a drop still to make there goes straight to its base, with any water on board, and
  shows as diverted. Claims on the fire that haven't taken off are withdrawn, as at a closure. It's
  never refused because of the plan.
- Nothing drops on a fire before it starts or once it has ended. A diverted aircraft that would be
  early takes longer over the leg to its new water.
- A crew's duty can be set to end at any time after it starts, even one that the clock has passed,
  if each of its aircraft's claimed flights, even one that has landed, still has its reserve. Claims
  stay as they are, and their minutes of duty left count to the new time. The offers are replanned
  from the present minute, unless the time is the one that it already has, which changes nothing.
- Reopening an open source, closing a closed one, marking an urgent fire or unmarking one that isn't
  succeeds and changes nothing, not even an offer's number.
- When a trainee is dismissed, or their exercise is deleted, repeating any of their earlier writes
  by its idempotency key gets 409 `already_done` in place of the old reply.
- Entries can't be removed, or edited except by those commands. Their names are unique within a
  list, ignoring case.
- The name of a source, or of a new fire or aircraft, has to fit in a path. So it can't have a
  control character such as a tab, and no part of it between `/`, `\` or `;` can be just `.` or
  `..`. Nor can the whole name be just U+FFFD. Anything that was saved with such a name is still in
  the plan, but no path finds it.
- Anyone may join, and any instructor may enroll any member, with no invitation or code.
- An instructor has at most 100 exercises. Each has at most 200 trainees, 40 bases, 40 sources,
  20 fires, 80 aircraft and 1,000 assignments. If a day would take more assignments, its end is
  left unplanned and shows as a gap.
