# Notes

## Open questions
None.

## Rules that must always hold
1. Every stop appears in the round exactly once, and no delivery comes before a pickup that it waits
   for.
2. The bike is never overloaded, and never hands over more than it carries.
3. No visit starts before its `opens` or ends after its `closes`. The bike never sets off before
   `leave_at`, and is never back after `back_by`. Exactly on time is fine.
4. A valid starting round is kept as it is, unless a round is strictly quicker. With a clock, the
   quicker round is the one that's back sooner, or if they're back together, the one with less travel
   time.
5. With 32 tries or more, no valid round has less travel time than the printed one, or with a clock, is
   back sooner. That's so for any seed, and times of any size.
6. The same seed gives the same round, from the vector search and from the plain one.
7. The printed loads and times are those of the printed round, for the time that the workshop's row
   says it sets off. What's said of the starting round is true for `leave_at`: its times, or the fault
   that's named.
8. A job that isn't bad input gets a valid round whenever it has one, however tight its hours. If it has
   none, "no round keeps the hours" is said just when it would have one without its hours.
9. A job is refused for its returns just when they add up to more than `start_load`, whatever the
   options, the capacity and the starting round, and the two numbers in the message are right. A return
   is a delivery whose `after` is left out or empty.
10. An `opens` is refused as unclear just when it's written with a one-digit hour from 1 to 6, and is
    earlier than `leave_at`.
11. An optional field that's `null` gives the same answer as leaving it out.
12. `--leave-late` changes only when the bike sets off and the times of its visits. It sets off later by
    all the minutes that the rider would have waited, or by as many of them as rule 3 allows. The rest
    stay in the Wait column, with no message.

## Other rules
- Only one mistake in a job is reported. An unclear `opens` comes after any other but uncovered returns,
  which come last. Of several unclear ones, the first that's listed is named.
- A starting round that leaves out or repeats a stop is replaced like any other invalid one, but a name
  that isn't a stop's is bad input.
- A starting round's lateness is named only if it has no other fault: its first late visit, or else its
  late return.
- Where several rounds are the quickest, the first that the tries reach is the one that's printed. With
  no clock, if 32 tries or more reach none, the seed picks one.
- With `--tries 0`, the starting round is still improved until no single move helps.
- The bike may come back to the workshop with a load.
- A job with no stops has an empty round, which takes no time, so the bike is back at `leave_at`. The
  time from a place to itself never counts.
- Hours that are well formed but can't be kept, such as a `stay` that's longer than its slot or a
  `closes` before `leave_at`, aren't bad input. The job has no round, and exits with 1.
- Names are compared exactly. Those that only look alike, such as "Ann" and "Ann ", are allowed, and so
  is "(workshop)". One that has only spaces and invisible characters is refused as blank.
- Control characters and direction marks in a name print as U+FFFD, or as escapes in an error about the
  file, so that they can be found there.
