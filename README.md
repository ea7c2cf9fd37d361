# Cargo Bike Stop Shuffler

Improves a round of up to sixteen pickups and deliveries, from the workshop and back, and prints the
load after every stop. It can also plan the round around the customers' hours.

    $ stet build -o tmp/shuffler
    $ tmp/shuffler examples/morning.json
    #  Stop        Change  Load
    0  (workshop)            10
    1  Cy             -10     0
    2  Ann            +40    40
    3  Bo             -40     0
    4  Di             +15    15

    Travel time: 31
    Starting round: 41

With no file, it reads standard input.

| Option | |
|-|-|
| `--seed N` | The same job, seed and tries give the same round. 1 by default. |
| `--tries N` | How many times to shake the round and improve it again, at most. 2000 by default. With no clock, 32 or more give the quickest round. |
| `--plain` | Use the plain search, which is slower and finds the same round. |
| `--leave-late` | Set off later, so that the rider waits at the workshop and not along the round. |

It exits with 1 if the job has no valid round, 2 if the job or an option can't be read or the start
load doesn't cover the returns, and 3 if the output can't be written.

## The job
A job is a JSON object, such as [examples/morning.json](examples/morning.json). Sizes and times are
whole numbers in any unit, from 0 to 10^17, so that their sums fit in 64 bits.

| Field | |
|-|-|
| `capacity` | The most that the bike can carry. |
| `start_load` | What it carries out of the workshop: all the returns, and anything else, such as a toolbox. |
| `stops` | Each has a `name` of its own, and a size as either `pickup` or `delivery`. A delivery's `after` lists the names of the pickups that must precede it. |
| `times` | A row for each place that a leg starts from, with a column for each place that it goes to: the workshop, and then the stops as listed. The two directions may differ. |
| `round` | Optional: the starting round, as a list of names. By default, the stops as listed. |

An optional field that's `null`, as a spreadsheet may write a blank cell, counts as left out. A field
that the format doesn't have is an error. A customer who both gets a repair back and hands one over is
given as two stops, with no time between them.

A starting round that isn't valid is replaced by a valid one, which may be slower, and the last line
says what was wrong with it.

A delivery whose `after` is left out, `null` or empty is a *return*, which rides out from the workshop.
If the returns add up to more than `start_load`, the job is bad input, and the command exits with 2:

    shuffler: `start_load` is 0, but the deliveries with no `after` add up to 40

A delivery that has pickups in its `after` doesn't count, whatever its size, so to hand on goods that
are all alike, name a pickup there. The command can't tell whether such a delivery also needs
something from the workshop, or whether `start_load` leaves out anything else. If `start_load` is too
low for either reason, the bike can carry more than is printed.

## Hours
These fields are optional. A job with `leave_at` *has a clock*, and its `times` are minutes. The other
four are bad input without it.

| Field | On | |
|-|-|-|
| `leave_at` | the job | When the bike leaves the workshop, or with `--leave-late`, the earliest that it may. |
| `back_by` | the job | The latest that it may be back. It can't be before `leave_at`. |
| `opens` | a stop | The earliest that the visit may start. |
| `closes` | a stop | The latest that the visit may end. It can't be before `opens`. |
| `stay` | a stop | The visit's minutes, from 0, which is the default, to 10^17. |

The first four are text, such as "9:30" or "09:30", from "0:00" to "23:59". The clock has 24 hours, so
two in the afternoon is "14:00".

An `opens` is bad input if it's written with a one-digit hour from 1 to 6, and is earlier than
`leave_at`, since it may mean the afternoon:

    shuffler: `opens` in "Ann" is "2:00", so write "02:00" or "14:00"

No other time is questioned. An evening "7:00" still counts as the morning, so for a bike that leaves at
9:00, that stop is already open.

At each stop the bike waits for `opens` if it's early, stays, and rides on. A valid round is never past
a `closes` or `back_by`. The quicker of two rounds is the one that's back sooner, or if they're back
together, the one with less travel time, which counts only the riding.

    $ tmp/shuffler examples/appointments.json
    #  Stop        Change  Load  Arrive  Wait  Leave
    0  (workshop)             0                09:00
    1  Bo             +20    20   09:12     0  09:22
    2  Ann            +10    30   09:34    26  10:05

    Travel time: 36
    Back at: 10:17
    Starting round: 15, back at 10:25

Printed hours count on past midnight, as in 24:28. If the job would have a round but for its hours, the
command says "no round keeps the hours", and exits with 1.

### Leaving late
With `--leave-late`, the round is chosen in the same way. The bike then sets off later, by the minutes
that the rider would have waited along it, and is back at the same time. The last line still speaks of
the starting round, leaving at `leave_at`.

    $ tmp/shuffler --leave-late examples/appointments.json
    #  Stop        Change  Load  Arrive  Wait  Leave
    0  (workshop)             0                09:26
    1  Bo             +20    20   09:38     0  09:48
    2  Ann            +10    30   10:00     0  10:05

    Travel time: 36
    Back at: 10:17
    Starting round: 15, back at 10:25

It never sets off so late that a visit ends after its `closes`, so some waiting may be left. If Bo
closed at 09:30, the bike would set off at 09:08, and wait 18 minutes for Ann.

## How it works
The round is one 16-byte vector. Each reversal or relocation of a run of stops is a 16-byte shuffle,
and a full round has 800 of them (src/moves.stet).

1. Shuffles put the loads in the round's order, and then screen 32 moves at a time for overloads and
   early deliveries (src/screen.stet). Large loads are scaled to fit in 16 bits, in a way that keeps
   every valid move.
2. Each move that passes has its travel time added up, from the legs that it changes
   (src/estimates.stet). If the times had to be scaled too, the closest moves are timed again exactly.
3. The stops are shuffled by the best move that really fits, until none helps (src/fast.stet). Then a
   few random moves shake the round for the next try, and every 32nd try starts from a new valid
   round (src/lazy_builder.stet).
4. After twelve tries, the command works out how quick the quickest valid round is (src/quickest_time.stet).
   It stops as soon as the search has reached that time, since the other tries couldn't change what's
   printed. If the round takes millions of units, it may not work that out, and then makes every try.
5. If 32 tries or more end without a round that's known to be the quickest, a table over every set of
   stops gives one that is (src/quickest_round.stet). It replaces the search's round only if it's quicker.

So with 32 tries or more, no valid round has less travel time than the printed one. With fewer, there
may be one. If a closed road is given a time that's longer than any round on open roads, the quickest
round rides it only when every valid round has a closed road.

With a clock, there's no fifth step, and three of the others differ:
- Each move is first screened by when the bike would be back, which is worked out from the runs of
  stops that it keeps whole (src/hours.stet). Those that pass are shuffled and screened one at a time.
- A table over every set of stops says how soon the bike can be back, or that no round keeps the hours.
  Each new round is drawn from those that are back that soon (src/timed_builder.stet).
- Every try is made, so the time grows with `--tries`.

So with 32 tries or more, no valid round is back sooner than the printed one. One that's back together
with it may have less travel time. That happened on 1 of 280 days with four slots, by a minute.

## Speed
These are averages for a whole run, on one core of an AMD EPYC with AVX-512. About 0.2 ms of each goes
on starting the program and opening the job. `python3 test/workshop.py FOLDER` writes the workshop's
jobs.

| Job | Time |
|-|-|
| A workshop's sixteen stops, in 0.9 MB of memory | 0.3 ms |
| The same with `--tries 500000` | 0.3 ms |
| The same with `--plain` | 800 ms |
| The same with times in microseconds, so that every try is made | 3 ms |
| examples/morning.json | 0.2 ms |

A job with a great many rounds that are nearly the quickest can take 20 ms, and 2 MB more memory.

The table in step 5 isn't counted above. For sixteen stops it adds 10 to 30 ms on a slower Intel Xeon,
and 9 MB. A workshop's job needs it only if the tries miss the quickest round, which happened to 1 of
2,000 with the default tries, and to 1 in 7 with `--tries 32`. The job in microseconds always needs it.

Sixteen stops with a clock take 0.06 to 0.2 s and 10 MB on a slower Intel Xeon, over jobs with no
slots, a few, or one for every stop.

## What's proved and tested
`stet prove` proves these for every job, starting round, seed and number of tries. The rules are
written out in src/round.stet, and the main claims are at the top of `plan` in src/planner.stet.

Three things limit what they mean:
- The load is `start_load`, plus the pickups so far, less the deliveries so far. If `start_load` leaves
  something out, such as goods for a delivery that has an `after`, the real bike can be overloaded.
- Every time in a job is on the day that the bike leaves. If it leaves at 23:30, a stop that opens at
  0:30 counts as open already, and one that closes at 0:30 has closed.
- Rounds are compared as if they all left at `leave_at`, even with `--leave-late`.

**The round**
- Every stop appears once, pickups precede their deliveries, and the load stays between zero and the
  capacity. The loads and the travel time are those of that round.
- With a clock, no visit starts before `opens` or ends after `closes`, and the bike is back by
  `back_by`. Each arrival, wait and departure, and the time back, follows from the one before it.
- A job that has a valid round always gets one. If it has none, the hours are blamed exactly when it
  would have one without them.
- Planning always ends, and never panics unless it runs out of memory or stack.
- A valid starting round is kept, unless the new one is strictly quicker. So it's never replaced by
  one that's back later.
- With no clock and at least 32 tries, no valid round has less travel time than the printed one.
- With a clock and at least 32 tries, no valid round is back sooner than the printed one.
- No single reversal or relocation turns the printed round into a quicker valid one.
- The starting round's times are right, and any fault that's found in it is real. Lateness is reported
  only if the round keeps the other rules, and then for the first place where the bike is late.
- The same seed and tries give the same round with and without `--plain`, even if the vector search
  scales large numbers or stops early. The search that was asked for is the one that runs, and
  src/model.stet describes the round that both give.

**Leaving late** (`postpone` in src/late_start.stet)
- The order, the loads, the travel time, the time back and what's said of the starting round are the
  same with `--leave-late` as without it. The round still keeps every rule, including the hours.
- The bike never sets off before `leave_at`, and the visits' times are right for when it does.
- Each minute that it sets off later is a minute less of waiting along the round. Waiting is left only
  if any later start on this round would end a visit after its `closes`. With no waiting, nothing
  changes.

**Reading and printing**
- Once the JSON has been parsed, a job is accepted exactly when its fields fit together as "The job"
  and "Hours" say, and its returns add up to no more than `start_load`. The job, its hours and the
  starting round are then the ones that are written (src/input.stet).
- So an `opens` with a one-digit hour from 1 to 6 that's earlier than `leave_at` is always refused, and
  that rule turns away no other job.
- If the returns exceed `start_load`, no round is printed. The error gives the job's own two numbers,
  unless the job has another mistake, which is reported instead.
- At every point of a printed round, there's room for the returns that are still on the bike
  (src/returns.stet).
- The command prints only the help, or the plan for that job with the options that were given
  (src/main.stet). The bike sets off later only with `--leave-late`.
- It exits with 0 exactly when its output was written, and with 1, 2 or 3 only for the causes given at
  the top of this page.
- Every cell of the table is right, with U+FFFD for any control character, and so are the times below
  it (src/report.stet). If the job has no clock and the names are printable ASCII, the command lays out
  this *ASCII table* itself, and each cell is whole and in its column. A library lays out any other.
- The command never panics, unless it runs out of memory or stack. That isn't proved of laying out the
  ASCII table.

**Only tested**
- Parsing the options and the JSON. That includes what `null` means, and refusing a missing, repeated or
  misspelled field, or a number that's out of range. A small reader takes ordinary jobs, and is compared
  with the json library, which takes the rest (src/document.stet). That reader is proved only to read a
  number's digits correctly, and never to panic.
- The library's layout of a table, and that the ASCII table matches it, with no panic.
- The words of the help, the faults and the other errors, such as "no round keeps the hours", and which
  stops, times and fields they name. Also that errors reach standard error.
- How close the travel time is to the least that's possible, with a clock or with fewer than 32 tries.
  Also how long the search takes, and that it does stop early.
- The machine code, with its vector instructions. The proofs are about the source, and take the
  standard libraries' claims as given, so test/full_size.py checks the built program against
  `--plain` and an exact solver.
