# Notes

## Rules that must always hold
1. A reading counts for the heat that it names and never for another, however late it arrives.
2. Nothing that got OK is lost, even in a crash, and a request is applied wholly or not at all.
3. Sending an accepted request again, or sending readings in another order, never changes a result.
4. A swimmer's time comes from their own lane's pad and buttons, or from the referee. It's never a
   start or a turn, and it's never rounded up.
5. A result, or an event's pages at one version, shows each swim exactly once. Nobody is placed
   behind a slower swimmer, and equal times share a place.
6. The referee signs only the result that they read, and closes only the standings that they read.
   From then on, that result or those standings never change, and nor does their version.
7. Only one heat is in the water at a time: at most one run is active, and two races that aren't
   void never overlap on the pool clock.
8. A heat has only one run that isn't void.
9. A corrected run shows the times and places that it would have shown had it been stopped at that
   stamp in the first place.
10. A stop stamp that got OK is replaced only by a STOP that arrives later, even on a failing disk.
11. A meet that was stopped cleanly never opens as a new one because its logs were emptied.

## Other rules
- Requests are answered in the order that they arrive.
- While changes can't be saved, the server logs each failure. What it still answers (R24) comes from
  what was last saved.
- A shutdown waits for the request that's being saved, however slow the disk is.
- DATA_THERE may also be true, yes or on, and is off if it's 0, false, no or off. A value that isn't
  a yes or a no is a wrong setting.
- An older server refuses to start on a folder once the meet has used something that it lacks: a
  CLOSE, a CLOSE with a `count` of 0, or a correction.
- With PORT=0, the log doesn't say which port the system picked.
- Stet's runtime looks up the machine's memory limit.
