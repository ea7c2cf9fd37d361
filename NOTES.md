# Notes

## Open questions
None.

## Rules that must always hold
1. Every stop appears in the round exactly once.
2. No delivery comes before a pickup that it waits for.
3. The bike is never overloaded, and never hands over more than it carries.
4. A valid starting round is never replaced by a slower one.
5. The printed loads and travel times are those of the printed round.
6. The same seed gives the same round, from the vector search and from the plain one.
7. The dispatcher is told that there's no valid round only if there's none. A job that has one
   always gets one, unless it's bad input, as in rule 9.
8. What's said of the starting round is true: its time, or the fault that's named.
9. No round is given for a job whose returns add up to more than `start_load`. A return is a
   delivery whose `after` is left out or empty.
10. No other job is refused for that reason, and the two numbers in the message are right.

## Other rules
- The round leaves the workshop and comes back to it, and both legs count. The workshop isn't one of
  the sixteen stops.
- `start_load` has to be given, and is never guessed or raised.
- Returns that `start_load` doesn't cover are reported only if nothing else makes the job bad input,
  and whatever the options, the capacity and the starting round, even if no round is valid.
- A valid starting round is kept as it is, unless a round is strictly quicker.
- A starting round that isn't valid is reported, and replaced by a valid one, which may be slower.
- A starting round that leaves out or repeats a stop is replaced like any other invalid one, but a
  name that isn't a stop's is an error.
- A stop that both returns and collects a repair is given as two stops, with no time between them.
- The bike may come back to the workshop with a load.
- A job with no stops has an empty round, which takes no time. The time from a place to itself never
  counts.
- Names are compared exactly. Those that only look alike, such as "Ann" and "Ann ", are allowed, and
  so is "(workshop)". One that has only spaces and invisible characters is refused as blank.
- Control characters and direction marks in a name print as U+FFFD, or as escapes in an error about
  the file, so that they can be found there.
- A field that the job format doesn't have is an error, so that a misspelled `after` can't be missed.
- With `--tries 0`, the starting round is still improved until no single move helps.
