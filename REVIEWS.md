# Reviews

## 2027-01-09, at c5510dd
One small bug, in reading a job. No wrong round, load or time was found, and no panic.

### Bug: `"after": null` is refused

    {"capacity":5,"start_load":5,"stops":[{"name":"Ann","delivery":5,"after":null}],"times":[[0,1],[1,0]]}

- **The right answer** is the round that's printed when `after` is left out: Ann is a return, the
  travel time is 2, and it exits with 0. NOTES.md says "A field that's `null` counts as left out", and
  the other optional fields all take `null`. A spreadsheet's export may well write it for a blank cell.
- **The program** prints `shuffler: "stops[0].after": is null`, gives no round, and exits with 2. It
  does the same on a pickup.

### For the owner to decide
README.md or NOTES.md names each of these gaps, so they aren't counted as bugs. Each could hurt a user,
and each exits with 0 and no warning.

1. **The bike can be overloaded if a delivery has an `after` but its goods come from the workshop.**
   Say that the rider has to collect a key before returning Ann's repair, and `start_load` leaves the
   repair out:

       {"capacity":50,"start_load":0,"stops":[{"name":"Key","pickup":0},{"name":"Bo","pickup":40},
        {"name":"Ann","delivery":40,"after":["Key"]}],"times":[[0,1,9,9],[9,0,1,9],[9,9,0,1],[1,9,9,0]]}

   It prints Key, Bo, Ann, with loads of 0, 40 and 0, as if Ann were handed Bo's goods. After Bo the
   bike would really carry 80. Should a delivery that's larger than the pickups that it names get a
   warning, unless `start_load` covers the difference?
2. **An `opens` after midnight is taken as already past.**

       {"capacity":50,"start_load":0,"leave_at":"23:30",
        "stops":[{"name":"Ann","pickup":5,"opens":"0:30"}],"times":[[0,10],[10,0]]}

   The rider calls on Ann at 23:40, 50 minutes early, and "24:30" is bad input. With `"closes":"0:30"`
   in its place, the job is refused because the visit "ends at 23:40, after 00:30". Do any rounds run
   past midnight?
3. **`--leave-late` may move none of the waiting to the workshop.** In examples/appointments.json, let
   Bo close at 9:22. The bike still sets off at 09:00, and waits 26 minutes for Ann. The ticket asks for
   all of the waiting to move, but that would break Bo's hours, so this looks like the right choice.
   It's the open question in NOTES.md.

### What was tried
All of it was on the program that `stet build` makes.
- 12,000 random jobs of 0 to 16 stops, with ties, tight loads and hours, amounts up to 10^17, bad
  starting rounds, and various seeds and tries. Each ran with no other option, with `--plain` and with
  `--leave-late`. A separate checker worked out every printed number, tried each later start a minute
  at a time, and for up to seven stops tried every order.
- 1,000 sixteen-stop jobs, including one-way streets, closed roads, six slots and one late appointment.
  Another seed with 30,000 tries never beat the default's round.
- 20,000 damaged copies of the examples, against Python's JSON reader. By hand: nulls, repeated and
  misspelled fields, odd numbers and times, a byte order mark, UTF-16, deep nesting, a file cut short
  or given twice, and bad options.
- Names with wide, combining, invisible, right-to-left and control characters, a 10 MB name, and lists
  of a million items. Each took under a second, as did sixteen stops with times chosen to be hard.
  Those took up to 2 s with `--plain`.
- A link, a slow pipe, the program piped into itself, a closed input or output, and a full disk.
