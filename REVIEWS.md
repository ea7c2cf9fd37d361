# Reviews

## 2027-01-09, at c5510dd
One small bug, in reading a job. No wrong round, load or time was found, and no panic.

### Bug: `"after": null` is refused

    {"capacity":5,"start_load":5,"stops":[{"name":"Ann","delivery":5,"after":null}],"times":[[0,1],[1,0]]}

- **The right answer** is the round that's printed when `after` is left out: Ann is a return, the
  travel time is 2, and it exits with 0. NOTES.md says "A field that's `null` counts as left out", and
  the other optional fields all take `null`. A spreadsheet's export may well write it for a blank cell.
- **The program** prints `shuffler: "stops[0].after": is null`, gives no round, and exits with 2. It
  does the same on a pickup.

### For the owner to decide
README.md or NOTES.md names each of these gaps, so they aren't counted as bugs. Each could hurt a user,
and each exits with 0 and no warning.

1. **The bike can be overloaded if a delivery has an `after` but its goods come from the workshop.**
   Say that the rider has to collect a key before returning Ann's repair, and `start_load` leaves the
   repair out:

       {"capacity":50,"start_load":0,"stops":[{"name":"Key","pickup":0},{"name":"Bo","pickup":40},
        {"name":"Ann","delivery":40,"after":["Key"]}],"times":[[0,1,9,9],[9,0,1,9],[9,9,0,1],[1,9,9,0]]}

   It prints Key, Bo, Ann, with loads of 0, 40 and 0, as if Ann were handed Bo's goods. After Bo the
   bike would really carry 80. Should a delivery that's larger than the pickups that it names get a
   warning, unless `start_load` covers the difference?
2. **An `opens` after midnight is taken as already past.**

       {"capacity":50,"start_load":0,"leave_at":"23:30",
        "stops":[{"name":"Ann","pickup":5,"opens":"0:30"}],"times":[[0,10],[10,0]]}

   The rider calls on Ann at 23:40, 50 minutes early, and "24:30" is bad input. With `"closes":"0:30"`
   in its place, the job is refused because the visit "ends at 23:40, after 00:30". Do any rounds run
   past midnight?
3. **`--leave-late` may move none of the waiting to the workshop.** In examples/appointments.json, let
   Bo close at 9:22. The bike still sets off at 09:00, and waits 26 minutes for Ann. The ticket asks for
   all of the waiting to move, but that would break Bo's hours, so this looks like the right choice.
   It's the open question in NOTES.md.

### What was tried
All of it was on the program that `stet build` makes.
- 12,000 random jobs of 0 to 16 stops, with ties, tight loads and hours, amounts up to 10^17, bad
  starting rounds, and various seeds and tries. Each ran with no other option, with `--plain` and with
  `--leave-late`. A separate checker worked out every printed number, tried each later start a minute
  at a time, and for up to seven stops tried every order.
- 1,000 sixteen-stop jobs, including one-way streets, closed roads, six slots and one late appointment.
  Another seed with 30,000 tries never beat the default's round.
- 20,000 damaged copies of the examples, against Python's JSON reader. By hand: nulls, repeated and
  misspelled fields, odd numbers and times, a byte order mark, UTF-16, deep nesting, a file cut short
  or given twice, and bad options.
- Names with wide, combining, invisible, right-to-left and control characters, a 10 MB name, and lists
  of a million items. Each took under a second, as did sixteen stops with times chosen to be hard.
  Those took up to 2 s with `--plain`.
- A link, a slow pipe, the program piped into itself, a closed input or output, and a full disk.

## 2027-01-09, at f39a485
A second look, at what the review above didn't try. No new bug was found. The code hasn't changed, so
its bug, that `"after": null` is refused, is still there.

### For the owner to decide
These follow on from the three above. Each exits with 0 and no warning.

4. **The round can use a closed road when there's a round without one.** The job has no way to close a
   leg but to give it a long time, such as 999 here:

       {"capacity":66,"start_load":36,"stops":[
        {"name":"A","delivery":21,"after":["L"]},{"name":"B","delivery":17,"after":["P"]},
        {"name":"C","delivery":13,"after":["I"]},{"name":"D","pickup":14},
        {"name":"E","pickup":4},{"name":"F","pickup":6},
        {"name":"G","pickup":14},{"name":"H","pickup":13},
        {"name":"I","pickup":13},{"name":"J","delivery":10},
        {"name":"K","delivery":21},{"name":"L","pickup":21},
        {"name":"M","pickup":11},{"name":"N","delivery":14,"after":["D"]},
        {"name":"O","delivery":5},{"name":"P","pickup":17}],
        "round":["M","G","E","B","O","P","L","K","N","C","D","I","A","J","F","H"],
        "times":[
        [0,20,15,999,18,17,999,8,23,999,15,6,3,6,7,999,999],
        [21,0,999,999,999,999,999,999,999,999,6,19,999,999,999,999,14],
        [16,999,0,4,13,2,999,999,10,9,2,999,999,999,10,999,999],
        [999,999,5,0,9,4,999,999,999,11,6,15,16,999,999,999,999],
        [18,999,13,9,0,999,10,999,12,999,14,999,999,999,999,4,999],
        [18,999,3,4,999,0,999,999,999,12,2,999,18,17,999,16,999],
        [999,999,999,999,10,999,0,8,10,999,6,999,999,999,999,999,999],
        [7,999,999,999,999,999,8,0,16,999,12,999,999,5,4,999,999],
        [22,999,10,999,11,999,9,17,0,999,9,999,999,999,999,999,16],
        [999,999,9,11,999,11,999,999,999,0,999,999,9,999,999,17,10],
        [16,6,2,6,14,2,6,12,10,999,0,999,999,999,999,999,8],
        [6,19,999,15,999,999,999,999,999,999,999,0,999,999,999,999,999],
        [3,999,999,16,999,17,999,999,999,8,999,999,0,999,999,999,999],
        [6,999,999,999,999,17,999,4,999,999,999,999,999,0,999,999,19],
        [6,999,10,999,999,999,999,5,999,999,999,999,999,999,0,999,999],
        [999,999,999,999,3,15,999,999,999,17,999,999,999,999,999,0,999],
        [999,12,999,999,999,999,999,999,16,11,8,999,999,19,999,999,0]]}

   It prints a round of 1126, which rides the closed leg from K to L. So does `--plain`, and 53 of the
   seeds from 1 to 100 miss the quickest round. That takes 197, and `--tries 5000` finds it in 4 ms.
   README.md doesn't promise the quickest round, so this isn't counted as a bug, but the only miss that
   it gives a size for is 1%. It's rare: 2 of 3,000 workshop jobs with 30 to 60% of their legs closed.
   The command has already worked out the quickest time, in order to stop early. Should it say so, or
   keep trying, when its round is slower than that?
5. **An afternoon `opens` that's written as "2:00" is taken as already past.**

       {"capacity":50,"start_load":0,"leave_at":"9:00",
        "stops":[{"name":"Ann","pickup":5,"opens":"2:00"}],"times":[[0,10],[10,0]]}

   The rider calls on Ann at 09:10. README.md does give a 24-hour clock, but it allows one-digit hours,
   so the slip is easy to make. As in gap 2, `opens` is hours before `leave_at`, so one warning could
   cover both.

### What was tried
- Other builds and processors. 5,000 jobs gave the same output from `stet build`, `stet release` and
  `--no-avx512`, and with up to 100 tries, from `--dev` and `--plain`. 2,000 gave the same on a copy
  that was made to see no AVX at all, in 0.25 s at most. No ARM build was run.
- Most of those jobs had sixteen stops, with loads and times on each side of where the search scales
  them or stops working out the quickest time, and up to 10^17 from a place to itself. An exact solver
  agreed with every refusal and every time back, and a separate checker with every row of the table.
  13 of the 3,563 rounds with no clock weren't the quickest, the worst by 25%.
- Giving the printed round back as the starting one, setting off a minute after `--leave-late` says,
  and comparing few tries with many.
- Against the exact solver: 5,000 new workshop jobs, 3,000 with rivers to cross, and 600 with one late
  appointment, where travel time breaks the tie. None missed the quickest round.
- 3,000 jobs written a second way, with shuffled fields, CRLF, escapes, nulls and repeats in `after`.
  Every Unicode character in a name, raw and escaped, and the table's columns in several scripts.
- The largest `--seed` and `--tries`, and repeated options. A file name that isn't UTF-8 or begins with
  a dash, `..` through a link, a named pipe, and a standard input that's been partly read. A small
  stack limit, an empty environment, and the examples under valgrind.
