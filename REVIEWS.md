# Reviews

## 2027-01-09, at b0f5386

Three bugs. Two are in how urgent fires are planned, and none makes a flight unsafe.

### What was tried

All of it went through the built server, over HTTP.
- About 440 drawn exercises of 30 commands each: claims, reports, dismissals, closures, redirects,
  urgency, fires put out and changes of duty. After each command, a separate model checked the
  reserves, legs, limits, closed water, gap report and rule 7. Nothing failed.
- About 45,000 drawn days, comparing an urgent fire's gaps with and without the other fires, and
  about half of them with and without its mark. That found bugs 1 and 2, which are rare: fewer than
  1 day in 100.
- About 5,000 days built from two halves that each keep their pace. Four lost it, all with mixed
  aircraft, as README.md allows.
- 89 days with 80 aircraft. None got a 5xx, and the slowest request took 0.45 s on a busy machine.
- Odd names, times and numbers, an outsider and a trainee, repeated idempotency keys, two claims
  racing a change of duty, a closed account whose name is taken again, a restart and a `kill -9`.

### Bugs

Each day below has README.md's sunrise, sunset, reserve and clock (10:00), with nothing claimed.
Unless it says otherwise, a source suits every kind, and an aircraft is README.md's (a light
amphibian, 270 km/h, endurance 180, fill 1, refuel 30, duty 08:00 to 20:00). Enter things in the
order given. Places are (lat, lon).

**1. Another fire costs an urgent fire its pace.**
- Base B (39.82, -8.07). Source W (39.67, -7.97), limit 1. Five aircraft at B.
- Fire Village (39.65, -8.04), limit 2, every 30 minutes, ending at 19:50. Mark it urgent. It has no
  gap, and its last drop is at 19:21.
- Add fire Far (39.11, -7.8), limit 1, every 30 minutes.

Village should still have no gap. Rule 11 says that offers to other fires never cost an urgent one a
pace that it would keep, and README.md allows only the few minutes at either end, which NOTES.md
puts at 5. Instead, its last drop is at 19:09, and it has a gap of 41 minutes, from 19:09 to 19:50.

It also happens in the middle of the day, when the crews change:
- Bases B1 (39.8, -8.14) and B2 (39.85, -8.3). Sources W1 (39.63, -8.36) and W2 (39.81, -8.24),
  each with limit 1.
- Aircraft A1 to A5. A1, A2 and A5 are at B2, with duty ending at 14:30. A3 and A4 are at B1, with
  duty starting at 14:00.
- Fire Village (39.73, -8.24), limit 3, every 10 minutes, starting at 12:00. Mark it urgent. Its
  only gap is 19:26 to 20:30.
- Add fire Far (39.69, -7.92), limit 2, every 20 minutes, ending at 16:45. Village now also has a
  gap from 13:50 to 14:06.

**2. Marking a fire urgent spoils a day that kept every pace, and the urgent fire gains nothing.**
- Bases B1 (39.63, -7.89) and B2 (39.51, -7.84). Sources W1 (39.67, -8.08) and W2 (39.51, -8.15),
  each with limit 3. One aircraft at B1, and then four at B2.
- Fire Village (39.56, -7.9), limit 2, every 10 minutes, from 10:30 to 19:00. Fire Far
  (39.77, -7.91), limit 3, every 10 minutes, from 11:00 to 19:00.
- Village has no gap. Far's only one is 11:00 to 11:12, which is within the 5 minutes that a plan
  may give up at either end. Mark Village urgent.

Both should keep their pace, since NOTES.md says "A day that keeps every pace unmarked still keeps
them". Instead, Far has 17 gaps between 12:12 and 18:34, the longest of 30 minutes.

It also happens on a day with no gap at all, and to the urgent fire itself:
- Bases B1 (39.81, -8.13) and B2 (39.71, -8.18). Source W1 (39.59, -7.91), limit 6. Source W2
  (39.7, -7.93), limit 3, for helicopters only.
- A helicopter (200 km/h, endurance 120) at B2. At B1, a heavy amphibian (330 km/h, endurance 240),
  another such helicopter, and a light amphibian whose duty starts at 14:00.
- Fire Village (39.59, -8.14), limit 6, every 20 minutes, ending at 19:45. Fire Far (39.61, -7.97),
  limit 3, every 15 minutes, ending at 18:45. Neither has a gap.
- Mark Village urgent. Its last drop moves from 19:26 to 19:16, leaving a gap from 19:16 to 19:45.

**3. A source, fire or aircraft whose whole name is `�` (U+FFFD) can be entered, but no path finds
it.** This is minor, since a longer name with that character works. On README.md's day, enter a
source named `"\ufffd"` at (39.84, -8.1). That gets 201, and the offers use it. README.md says that
any source can be closed by its name, so either the name should get 400, or
`PUT /sources/%EF%BF%BD/closure` should close it. That gets 404. So does putting out a fire, or
changing an aircraft's duty, by that name.

### For the owner to decide

These are as NOTES.md says, but could spoil an exercise. Each was seen on README.md's day.
- **A trainee's claims can stop you from sending a crew home.** Once a pilot has claimed all of A3's
  flights, ending its duty at 15:00 gets 409 `duty_too_short`, though the ticket allows any time.
  You can't give their claim back (403). They have to, or you have to dismiss them.
- **So can a flight that landed hours ago.** With assignment 2 claimed and the clock at 16:00,
  ending A2's duty at 12:00 gets the same 409, and nothing can clear it.
- **A slip with the clock can't be undone.** After typing 20:15 for 10:15, going back gets 409
  `clock_behind`. The only way on is to enter the exercise again.
- **A flight whose pilot has gone still counts in the gaps.** Dismiss assignment 1's pilot at 10:05,
  and its 17 drops are still expected and planned around, though nobody can report them unless that
  pilot is enrolled again. If they've closed their account, nobody ever can.
