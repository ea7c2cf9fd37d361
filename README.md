# Cargo Bike Stop Shuffler

Improves a round of up to sixteen pickups and deliveries, from the workshop and back, and prints the
load after every stop.

    $ stet build -o tmp/shuffler
    $ tmp/shuffler examples/morning.json
    #  Stop        Change  Load
    0  (workshop)            10
    1  Cy             -10     0
    2  Ann            +40    40
    3  Bo             -40     0
    4  Di             +15    15

    Travel time: 31
    Starting round: 41

With no file, it reads standard input.

| Option | |
|-|-|
| `--seed N` | The same job, seed and tries give the same round. 1 by default. |
| `--tries N` | How many times to shake the round and improve it again, at most. 2000 by default. |
| `--plain` | Use the plain search, which is slower and finds the same round. |

It exits with 1 if the job has no valid round, 2 if the job or an option can't be read, and 3 if the
output can't be written.

## The job
A job is a JSON object, such as [examples/morning.json](examples/morning.json). Sizes and times are
whole numbers in any unit, from 0 to 10^17, so that their sums fit in 64 bits.

| Field | |
|-|-|
| `capacity` | The most that the bike can carry. |
| `start_load` | What it carries out of the workshop, such as the repairs that it's returning. |
| `stops` | Each has a `name` of its own, and a size as either `pickup` or `delivery`. A delivery's `after` lists the names of the pickups that must precede it. |
| `times` | A row for each place that a leg starts from, with a column for each place that it goes to: the workshop, and then the stops as listed. The two directions may differ. |
| `round` | Optional: the starting round, as a list of names. By default, the stops as listed. |

A starting round that isn't valid is replaced, and the last line says what was wrong with it.

## How it works
The round is one 16-byte vector. Each reversal or relocation of a run of stops is a 16-byte shuffle,
and a full round has 800 of them (src/moves.stet).

1. Shuffles put the loads in the round's order, and then screen 32 moves at a time for overloads and
   early deliveries (src/screen.stet). Large loads are scaled to fit in 16 bits, in a way that keeps
   every valid move.
2. Each move that passes has its travel time added up, from the legs that it changes
   (src/estimates.stet). If the times had to be scaled too, the closest moves are timed again exactly.
3. The stops are shuffled by the best move that really fits, until none helps (src/fast.stet). Then a
   few random moves shake the round for the next try, and every 32nd try starts from a new valid
   round (src/lazy_builder.stet).
4. After twelve tries, the command works out how quick the quickest valid round is (src/optimum.stet).
   It stops as soon as the search has reached that time, since the other tries couldn't change what's
   printed. If the round takes millions of units, it may not work that out, and then makes every try.

The search doesn't promise the quickest round there is, though with the default tries it rarely
misses it.

## Speed
These are averages for a whole run, on one core of an AMD EPYC with AVX-512. About 0.2 ms of each goes
on starting the program and opening the job. `python3 test/workshop.py FOLDER` writes the workshop's
jobs.

| Job | Time |
|-|-|
| A workshop's sixteen stops, in 0.9 MB of memory | 0.3 ms |
| The same with `--tries 500000` | 0.3 ms |
| The same with `--plain` | 800 ms |
| The same with times in microseconds, so that every try is made | 3 ms |
| examples/morning.json | 0.2 ms |

A job with a great many rounds that are nearly the quickest can take 2 ms, and 1.5 MB more memory.

## What's proved, checked and tested
**Proved** (src/round.stet and src/planner.stet), for any run that finishes without a panic:
- A valid starting round is never refused, or replaced by a slower one.
- The round check accepts a round exactly when every stop appears once, pickups precede their
  deliveries, and the load stays between zero and the capacity. The loads and the travel time that it
  works out are right.

**Checked on every run:** the round that's printed has passed that check. The searches themselves
aren't proved, so if one ever came up with an invalid round, the command would panic and print none.

**Only tested:**
- The same seed gives the same round as the plain search (src/plain.stet), which makes every try.
- The time that the search stops at is that of the quickest valid round.
- The screen never rules out a valid move.
- A job is said to have no valid round only if it has none.
- Reading the job, and printing the round. Each has a quick way for ordinary jobs, which is compared
  with a library's (src/document.stet and src/report.stet).
- How good the rounds are. test/full_size.py compares the built program with an exact solver.
