# Notes

## Open questions
- SPEC.md doesn't say where a round begins. Here it leaves the workshop and comes back to it, both
  legs count, and the workshop isn't one of the sixteen stops.
- SPEC.md doesn't say what's on the bike as it leaves. The dispatcher has to give that as
  `start_load`, since a guess that was too low would hide an overload. The load is one number, so
  the command doesn't know which repair is which, beyond the pickups that a delivery waits for.
  So a `start_load` that's too low can hide an overload too. With a capacity of 50, a `start_load`
  of 0, a return of 40 and a collection of 40, the command puts the collection first and prints a
  load of 40, though the bike would really carry 80. Should a job be refused if its deliveries with
  no `after` add up to more than `start_load`? That would also refuse one that hands on goods that
  are all alike.
- SPEC.md doesn't say when two names are the same. Here they're compared exactly, so "Ann" and
  "Ann " are two stops that look alike in the table, and a stop may be named "(workshop)". Should
  names that look alike be refused?
- SPEC.md doesn't say what to do with a starting round that isn't valid. Here the command says what's
  wrong with it, and replaces it with a valid one, which may be slower.

## Rules that must always hold
1. Every stop appears in the round exactly once.
2. No delivery comes before a pickup that it waits for.
3. The bike is never overloaded, and never hands over more than it carries.
4. A valid starting round is never replaced by a slower one.
5. The printed loads and travel times are those of the printed round.
6. The same seed gives the same round, from the vector search and from the plain one.
7. The dispatcher is told that there's no valid round only if there's none. A job that has one
   always gets one.
8. What's said of the starting round is true: its time, or the fault that's named.

## Other rules
- A valid starting round is kept as it is, unless a round is strictly quicker.
- A starting round that leaves out or repeats a stop is replaced like any other invalid one, but a
  name that isn't a stop's is an error.
- A stop that both returns and collects a repair is given as two stops, with no time between them.
- The bike may come back to the workshop with a load.
- A job with no stops has an empty round, which takes no time. The time from a place to itself never
  counts.
- Names are compared exactly. One that has only spaces and invisible characters is refused as blank.
- Control characters and direction marks in a name print as U+FFFD, or as escapes in an error about
  the file, so that they can be found there.
- A field that the job format doesn't have is an error, so that a misspelled `after` can't be missed.
- With `--tries 0`, the starting round is still improved until no single move helps.
