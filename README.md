# Cargo Bike Stop Shuffler

This command plans a cargo bike's round of up to sixteen pickups and deliveries, from the workshop and
back. You give it the travel times, the loads and any hours that the customers keep. It prints the
quickest round that it can find, with the load after every stop.

## Planning a round
A job is a JSON file, such as examples/morning.json. The bike leaves with Cy's repair on board, takes
a load from Ann to Bo, and collects one from Di.

    {
      "capacity": 50,
      "start_load": 10,
      "stops": [
        {"name": "Ann", "pickup": 40},
        {"name": "Bo", "delivery": 40, "after": ["Ann"]},
        {"name": "Cy", "delivery": 10},
        {"name": "Di", "pickup": 15}
      ],
      "times": [
        [ 0,  9, 14,  4,  6],
        [ 9,  0,  7,  6, 11],
        [13,  7,  0, 12,  9],
        [ 4,  6, 12,  0,  8],
        [ 5, 11,  9,  8,  0]
      ]
    }

Build the command, and give it the file. With no file, it reads standard input.

    $ stet build -o tmp/shuffler
    $ tmp/shuffler examples/morning.json
    #  Stop        Change  Load
    0  (workshop)            10
    1  Cy             -10     0
    2  Ann            +40    40
    3  Bo             -40     0
    4  Di             +15    15

    Travel time: 31
    Starting round: 41

The travel time includes the legs out of the workshop and back to it. The last line is about your own
starting round, which is kept unless another is quicker. If it breaks a rule, the last line says how,
and it's replaced by a valid round, which may be slower.

| Option | What it does |
|-|-|
| `--tries N` | Shakes the round and improves it again, up to N times. The default is 2000. |
| `--seed N` | Sets the random choices. The same job, seed and tries give the same round. The default is 1. |
| `--plain` | Uses the plain search, which is slower and finds the same round. |
| `--leave-late` | Sets off later, so that the rider waits at the workshop and not along the round. |

The command exits with 1 if the job has no valid round, with 2 if the job or an option is bad input or
can't be read, and with 3 if the output can't be written.

## Writing a job
Sizes and times are whole numbers in any unit, from 0 to 10^17. An optional field that's `null` counts
as left out, and a field that isn't listed on this page is bad input.

| Field | What it holds |
|-|-|
| `capacity` | The most that the bike can carry. |
| `start_load` | What it carries out of the workshop: all the returns, and anything else, such as a toolbox. It has to be given, and is never guessed or raised. |
| `stops` | Up to sixteen, not counting the workshop. Each has a `name` of its own, and a size as either `pickup` or `delivery`. A delivery's optional `after` names the pickups that must precede it. |
| `times` | A row for each place that a leg starts from, with a column for each place that it goes to: the workshop, and then the stops as listed. The two directions may differ. |
| `round` | The starting round, as a list of names. If it's left out, that's the stops as listed. |

A delivery with no names in its `after` is a *return*, which rides out from the workshop. A job whose
returns add up to more than `start_load` is bad input. To hand on goods from another stop, name that
pickup in `after`. A customer who both gets a repair back and hands one over is two stops, with no time
between them.

### Hours
A job with `leave_at` *has a clock*, and its `times` are minutes. The other four fields here are
optional too, and are bad input without it, even a `stay` of 0.

| Field | On | What it holds |
|-|-|-|
| `leave_at` | the job | When the bike leaves the workshop, or with `--leave-late`, the earliest that it may. |
| `back_by` | the job | The latest that it may be back, which can't be before `leave_at`. |
| `opens` | a stop | The earliest that the visit may start. The rider waits until then. |
| `closes` | a stop | The latest that the visit may end, which can't be before `opens`. |
| `stay` | a stop | How many minutes the visit takes. The default is 0. |

Write a time of day on the 24-hour clock, as in "9:30" or "09:30", from "0:00" to "23:59". With a clock,
the quicker of two rounds is the one that's back sooner, or if they're back together, the one with less
riding. In examples/appointments.json, the bike leaves at 9:00 and Ann opens at 10:00:

    $ tmp/shuffler examples/appointments.json
    #  Stop        Change  Load  Arrive  Wait  Leave
    0  (workshop)             0                09:00
    1  Bo             +20    20   09:12     0  09:22
    2  Ann            +10    30   09:34    26  10:05

    Travel time: 36
    Back at: 10:17
    Starting round: 15, back at 10:25

With `--leave-late`, this bike sets off at 09:26, rides the same round and is back at the same time. It
never sets off so late that a visit ends after its `closes`, so some waiting may be left. Rounds are
still compared as if they left at `leave_at`, and the last line still assumes that too.

If a job would have a round but for its hours, the command says "no round keeps the hours".

## Limits that a dispatcher has to know
- **The loads are only as right as `start_load`.** The command can't tell if it leaves something out,
  such as goods from the workshop for a delivery that has an `after`. The real bike can then carry more
  than is printed, and be overloaded.
- **Every time in a job is on the day that the bike leaves.** If it leaves at 23:30, a stop that opens at
  0:30 is already open, and one that closes at 0:30 has closed. Printed times count on, as in 24:28.
- **An evening "7:00" is read as the morning.** Only an `opens` from "1:00" to "6:59" that's earlier than
  `leave_at` is refused as unclear. Write "02:00" or "14:00" in place of "2:00".
- **A road can't be closed outright.** Give it a time that's longer than any round on open roads. With no
  clock and 32 tries or more, it's then ridden only if every valid round has a closed road.
- **With fewer than 32 tries, there may be a quicker round.** With a clock, however many tries there are,
  another round may be back at the same time with less riding.

## Speed
These are averages for a whole run of sixteen stops with the default tries, on one core of an AMD EPYC
with AVX-512. `python3 test/workshop.py FOLDER` writes the workshop jobs.

| Job | Time | Memory |
|-|-|-|
| A workshop job | 0.3 ms | 1 MB |
| The same with its times in microseconds | 10 ms | 10 MB |
| The same with a clock and four time slots | 60 ms | 10 MB |
| A workshop job with `--plain` | 800 ms | 10 MB |

The search holds the round in one 16-byte vector, and makes each reversal or relocation of stops by a
shuffle. With no clock, it stops as soon as it has reached the quickest time, so more tries seldom cost
anything. With a clock, with `--plain` or with a round of millions of units, the time can grow with
`--tries`.

## What's proved
`stet prove` proves these for every job, starting round, seed and number of tries. The rules are in
src/round.stet, and the main claims are on `plan` in src/planner.stet and on `main`.

- The round has every stop once and each pickup before its deliveries. Its load stays between zero and
  the capacity, and it keeps all the hours. The loads and times that are given are its own.
- A job that has a valid round gets one. If it has none, the hours are blamed just when it would have one
  without them.
- A valid starting round is kept unless the new one is strictly quicker, and its times are right. Any
  fault that's found in a starting round is real.
- With 32 tries or more, no valid round has less travel time, or with a clock, is back sooner. With any
  number, no single reversal or relocation gives a quicker valid round.
- The same seed and tries give the same round with and without `--plain`.
- `--leave-late` keeps the order, the loads, the travel time, the time back and every rule. It moves as
  much of the waiting to the workshop as the hours allow.
- Once its JSON is parsed, a job is accepted just when its fields fit together as this page says and no
  stop's name is blank. The job that's planned is the one that's written.
- The output is only the help or that job's plan, and every cell of the table is right. The command
  exits with 0 just when its output was written, and otherwise only for the causes above.
- Planning always ends. The command never panics unless it runs out of memory or stack, though that isn't
  proved of laying out the table.

## What's only tested
- Parsing the options and the JSON is only tested. That includes what `null` means, and refusing a
  missing, repeated or unknown field, or a number that's out of range.
- So are the words of the help and of most errors, the stops and times that they name, and which of
  several mistakes is reported.
- So is the table's layout, though its columns are proved to line up for a job with no clock and
  printable ASCII names.
- So are the speed, and how close the travel time is to the least with a clock or fewer than 32 tries.
- The proofs are about the source, and take the standard libraries' claims as given. test/full_size.py
  checks the built program, with its vector instructions, against `--plain` and exact solvers.
