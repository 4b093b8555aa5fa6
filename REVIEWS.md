# Reviews

## 2027-01-09, at b0f5386

Three bugs. Two are in how urgent fires are planned, and none makes a flight unsafe.

### What was tried

All of it went through the built server, over HTTP.
- About 440 drawn exercises of 30 commands each: claims, reports, dismissals, closures, redirects,
  urgency, fires put out and changes of duty. After each command, a separate model checked the
  reserves, legs, limits, closed water, gap report and rule 7. Nothing failed.
- About 45,000 drawn days, comparing an urgent fire's gaps with and without the other fires, and
  about half of them with and without its mark. That found bugs 1 and 2, which are rare: fewer than
  1 day in 100.
- About 5,000 days built from two halves that each keep their pace. Four lost it, all with mixed
  aircraft, as README.md allows.
- 89 days with 80 aircraft. None got a 5xx, and the slowest request took 0.45 s on a busy machine.
- Odd names, times and numbers, an outsider and a trainee, repeated idempotency keys, two claims
  racing a change of duty, a closed account whose name is taken again, a restart and a `kill -9`.

### Bugs

Each day below has README.md's sunrise, sunset, reserve and clock (10:00), with nothing claimed.
Unless it says otherwise, a source suits every kind, and an aircraft is README.md's (a light
amphibian, 270 km/h, endurance 180, fill 1, refuel 30, duty 08:00 to 20:00). Enter things in the
order given. Places are (lat, lon).

**1. Another fire costs an urgent fire its pace.**
- Base B (39.82, -8.07). Source W (39.67, -7.97), limit 1. Five aircraft at B.
- Fire Village (39.65, -8.04), limit 2, every 30 minutes, ending at 19:50. Mark it urgent. It has no
  gap, and its last drop is at 19:21.
- Add fire Far (39.11, -7.8), limit 1, every 30 minutes.

Village should still have no gap. Rule 11 says that offers to other fires never cost an urgent one a
pace that it would keep, and README.md allows only the few minutes at either end, which NOTES.md
puts at 5. Instead, its last drop is at 19:09, and it has a gap of 41 minutes, from 19:09 to 19:50.

It also happens in the middle of the day, when the crews change:
- Bases B1 (39.8, -8.14) and B2 (39.85, -8.3). Sources W1 (39.63, -8.36) and W2 (39.81, -8.24),
  each with limit 1.
- Aircraft A1 to A5. A1, A2 and A5 are at B2, with duty ending at 14:30. A3 and A4 are at B1, with
  duty starting at 14:00.
- Fire Village (39.73, -8.24), limit 3, every 10 minutes, starting at 12:00. Mark it urgent. Its
  only gap is 19:26 to 20:30.
- Add fire Far (39.69, -7.92), limit 2, every 20 minutes, ending at 16:45. Village now also has a
  gap from 13:50 to 14:06.

**2. Marking a fire urgent spoils a day that kept every pace, and the urgent fire gains nothing.**
- Bases B1 (39.63, -7.89) and B2 (39.51, -7.84). Sources W1 (39.67, -8.08) and W2 (39.51, -8.15),
  each with limit 3. One aircraft at B1, and then four at B2.
- Fire Village (39.56, -7.9), limit 2, every 10 minutes, from 10:30 to 19:00. Fire Far
  (39.77, -7.91), limit 3, every 10 minutes, from 11:00 to 19:00.
- Village has no gap. Far's only one is 11:00 to 11:12, which is within the 5 minutes that a plan
  may give up at either end. Mark Village urgent.

Both should keep their pace, since NOTES.md says "A day that keeps every pace unmarked still keeps
them". Instead, Far has 17 gaps between 12:12 and 18:34, the longest of 30 minutes.

It also happens on a day with no gap at all, and to the urgent fire itself:
- Bases B1 (39.81, -8.13) and B2 (39.71, -8.18). Source W1 (39.59, -7.91), limit 6. Source W2
  (39.7, -7.93), limit 3, for helicopters only.
- A helicopter (200 km/h, endurance 120) at B2. At B1, a heavy amphibian (330 km/h, endurance 240),
  another such helicopter, and a light amphibian whose duty starts at 14:00.
- Fire Village (39.59, -8.14), limit 6, every 20 minutes, ending at 19:45. Fire Far (39.61, -7.97),
  limit 3, every 15 minutes, ending at 18:45. Neither has a gap.
- Mark Village urgent. Its last drop moves from 19:26 to 19:16, leaving a gap from 19:16 to 19:45.

**3. A source, fire or aircraft whose whole name is `�` (U+FFFD) can be entered, but no path finds
it.** This is minor, since a longer name with that character works. On README.md's day, enter a
source named `"\ufffd"` at (39.84, -8.1). That gets 201, and the offers use it. README.md says that
any source can be closed by its name, so either the name should get 400, or
`PUT /sources/%EF%BF%BD/closure` should close it. That gets 404. So does putting out a fire, or
changing an aircraft's duty, by that name.

### For the owner to decide

These are as NOTES.md says, but could spoil an exercise. Each was seen on README.md's day.
- **A trainee's claims can stop you from sending a crew home.** Once a pilot has claimed all of A3's
  flights, ending its duty at 15:00 gets 409 `duty_too_short`, though the ticket allows any time.
  You can't give their claim back (403). They have to, or you have to dismiss them.
- **So can a flight that landed hours ago.** With assignment 2 claimed and the clock at 16:00,
  ending A2's duty at 12:00 gets the same 409, and nothing can clear it.
- **A slip with the clock can't be undone.** After typing 20:15 for 10:15, going back gets 409
  `clock_behind`. The only way on is to enter the exercise again.
- **A flight whose pilot has gone still counts in the gaps.** Dismiss assignment 1's pilot at 10:05,
  and its 17 drops are still expected and planned around, though nobody can report them unless that
  pilot is enrolled again. If they've closed their account, nobody ever can.

## 2027-01-09, at d4e4dd5

Two more bugs, both in planning with no fire urgent. Neither makes a flight unsafe, and the gap
report shows the gaps that they cause. The code is as it was for the review above.

### What was tried

All of it went through the built server, over HTTP, and looked where the review above didn't.
- About 42,000 drawn days of like aircraft and one source, looking for starved fires. Those that
  kept their pace were given more aircraft, or replanned with some flights claimed. That found both
  bugs.
- About 1,800 such days against the plan for a slower pace, which measured bug 1. About 10,000 whose
  fleet could keep every pace by single drops: none was more than 2 minutes overdue once under way.
- README.md's day with 8 fleets and paces, replanned at 72 times of day each. None gained a gap.
- About 24,000 redirects, closures, reopenings and fires put out, often in the same minute, checking
  the replies' lists, the 410s, circuit numbers, loads and the way home. Nothing failed.
- 180 exercises saved by the builds at 5eb9a72 and b1105ad. All read back the same, and answered ten
  more commands as the old build did.
- Six of the largest exercises with every offer claimed (up to 1,000), and then all 40 sources
  closed and all 20 fires put out. The slowest request took 0.22 s. While one account replanned on 8
  connections, another's writes took at most 0.17 s.
- Each data file cut short, damaged or removed, data behind a link, and a second server on the same
  data. It either served the right assignments or refused to start. Paging through 130 exercises,
  and odd numbers in paths.

### Bugs

The days follow the conventions of the review above.

**1. Fires that share a source with a low limit go dry for hours, or all day, while aircraft have no
assignment.**
- Base B (39.73, -7.87). Source Cabril (39.93, -8.12), limit 1. Eight aircraft at B.
- Fires Sertã (39.83, -8.1) and Village (39.88, -8.15), each with limit 3, every 4 minutes.

That pace can't be kept, but the gaps should be short. README.md says that a fleet that's too small
"is staggered to make several short gaps in place of a long one", and NOTES.md that fires count
alike. Enter the same day with both paces at 15, and the program itself drops on each fire at least
every 15 minutes until 19:12. Those flights are just as valid at a pace of 4, where the squares of
their lateness add up to 19,792.

Instead, Village gets nothing from 10:00 to 12:20 and from 14:32 to 16:42, and Sertã nothing from
12:20 to 14:34 and from 16:42 to 18:56. The squares add up to 81,280. Five aircraft have no
assignment all day, and twelve aircraft get the same gaps as three.

With three fires, one can get no water at all:
- Base B (39.89, -8.1). Source W (39.72, -8.06), limit 1. Twelve aircraft at B.
- Fire F0 (39.62, -7.91), limit 1, every 4 minutes. Fire F1 (39.59, -7.87), limit 3, every 8. Fire
  F2 (39.79, -8.07), limit 2, every 5.
- F1 has no drop from 10:00 to 20:30, and nine aircraft have no assignment. With every pace at 30,
  each fire gets 19 drops, at most 30 minutes apart.

This is common. Of 230 drawn days whose one source had a limit below the number of fires, 101 had a
gap of 100 minutes or more that was over twice the longest in the plan for a slower pace. None of
the other 1,586 days did.

**2. A command that changes nothing can swap a plan that keeps every pace for one that loses it all
day.**
- Base B (39.53, -7.97). Source W (39.69, -8.06), limit 3. Aircraft A1 to A8 at B.
- Fire Slow (39.71, -7.93), limit 2, every 45 minutes. Fire Fast (39.77, -8.03), limit 3, every 3.
- Fast's only gaps are 10:00 to 10:10 and 19:21 to 20:30, and Slow's is 19:10 to 20:30. Three
  aircraft are spare. Two pilots claim assignments 5 and 6, which take off at 10:00.
- Send `DELETE /sources/W/closure`, though W is open. Or send `DELETE /fires/Slow/urgency`, though
  Slow isn't urgent. Either is what a repeated request would do.

The gaps should be no worse, since the scenario and the clock are the same and the old offers can
still be flown. README.md also says that several fires keep their pace when there are enough
aircraft to give each its own. Instead, Fast has 98 gaps, from 10:14 to 10:18 and on through the
day, and Slow gains one from 12:55 to 13:43.

Setting A1's duty to end at 21:00, in place of that request, gives Fast 100 gaps. So the class would
see a crew that stays on make the day worse. This is rare: 5 of the drawn days showed it, all with
two fires.

### For the owner to decide

These are as README.md or NOTES.md says, but could spoil an exercise. Each was seen on README.md's
day.
- **Putting out the wrong fire can't be undone,** and entering it again gets 409 `name_taken`. It
  needs a new name, and so a separate gap report.
- **Reopening water doesn't bring back a flight that was sent home.** With assignment 1 claimed,
  close both sources at 10:14 and reopen Cabril in the same minute. It still lands at 10:21, not
  12:26. Redirecting it to Sertã answers 200 and changes nothing.
- **A trainee can't leave an exercise** (403), though any member may enroll them in one. They have
  to be dismissed, or close their account.
