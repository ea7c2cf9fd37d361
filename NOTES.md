# Notes

## Open questions
None.

## Rules that must always hold
1. Every stop appears in the round exactly once.
2. No delivery comes before a pickup that it waits for.
3. The bike is never overloaded, and never hands over more than it carries.
4. A valid starting round is never replaced by a slower one. With a clock, the slower round is the
   one that's back later, or if they're back together, the one with more travel time.
5. The printed loads, travel times and times of day are those of the printed round, for the time that
   the workshop's row says it sets off. The starting round's are for `leave_at`.
6. The same seed gives the same round, from the vector search and from the plain one.
7. The dispatcher is told that there's no valid round only if there's none. A job that has one
   always gets one, however tight its hours, unless it's bad input, as in rule 9.
8. What's said of the starting round is true: its times, or the fault that's named.
9. No round is given for a job whose returns add up to more than `start_load`. A return is a
   delivery whose `after` is left out, `null` or empty.
10. No other job is refused for that reason, and the two numbers in the message are right.
11. No visit starts before its `opens` or ends after its `closes`, and the bike is never back after
    `back_by`. Exactly on time is fine.
12. "No round keeps the hours" is said just when the job would have a round without its hours.
13. The order, the loads, the travel time and the time back are the same with `--leave-late` as
    without it, and so are the last line and any refusal.
14. The bike never sets off before `leave_at`. With `--leave-late` it sets off later by all the minutes
    that the rider would have waited, or by as many of them as rule 11 allows. The rest stay in the Wait
    column, with no message.
15. With no clock and 32 tries or more, no valid round has less travel time than the printed one, for
    any seed and times of any size.
16. An `opens` is refused as unclear just when it's written with a one-digit hour from 1 to 6, and is
    earlier than `leave_at`.
17. An optional field that's `null` gives the same answer as leaving it out.

## Other rules
- The round leaves the workshop and comes back to it, and both legs count. The workshop isn't one of
  the sixteen stops.
- `start_load` has to be given, and is never guessed or raised.
- Returns that `start_load` doesn't cover are reported only if nothing else makes the job bad input,
  and whatever the options, the capacity and the starting round, even if no round is valid.
- An unclear `opens` is reported after any other mistake, but before uncovered returns. If there are
  several, the first that's listed is named.
- A valid starting round is kept as it is, unless a round is strictly quicker.
- A starting round that isn't valid is reported, and replaced by a valid one, which may be slower.
- A starting round that leaves out or repeats a stop is replaced like any other invalid one, but a
  name that isn't a stop's is an error.
- A stop that both returns and collects a repair is given as two stops, with no time between them.
- The bike may come back to the workshop with a load.
- A job with no stops has an empty round, which takes no time, so the bike is back at `leave_at`. The
  time from a place to itself never counts.
- Names are compared exactly. Those that only look alike, such as "Ann" and "Ann ", are allowed, and
  so is "(workshop)". One that has only spaces and invisible characters is refused as blank.
- Control characters and direction marks in a name print as U+FFFD, or as escapes in an error about
  the file, so that they can be found there.
- A field that the job format doesn't have is an error, so that a misspelled `after` can't be missed.
- Where several rounds are the quickest, the first that the tries reach is the one that's printed. If
  they reach none and rule 15 applies, the seed picks one.
- With `--tries 0`, the starting round is still improved until no single move helps.
- A starting round's lateness is named only if it has no other fault: its first late visit, or else
  its late return.
- Every time in a job is on the day that the bike leaves. So for a bike that leaves at 23:30, a stop
  that opens at 0:30 is already open, and one that closes at 0:30 has closed.
- Hours that are well formed but can't be kept, such as a `stay` that's longer than its slot or a
  `closes` before `leave_at`, aren't bad input. The job has no round, and exits with 1.
- `"stay": 0` needs `leave_at`, as any other stay does.
