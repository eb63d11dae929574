# Notes

## Open questions about the spec
- **Should a repeated RULE wait for the disk, as a repeated STOP does?** On a failing disk, a RULE
  that got no reply can come back at a restart, even if a repeat of the lane's earlier RULE has got
  OK since. R24 has other repeats answered while the disk fails, so for now it gets that OK. The
  version rises when it comes back, so a FINAL with the version from before gets STALE.

## Rules that must always hold
1. A reading counts for the heat that it names and never for another, however late it arrives.
2. Nothing that got OK is lost, even in a crash, and a request is applied wholly or not at all.
3. Sending an accepted request again, or sending readings in another order, never changes a result.
4. A swimmer's time comes from their own lane's pad and buttons, or from the referee. It's never a
   start or a turn, and it's never rounded up.
5. Nobody is placed behind a slower swimmer, and equal times share a place.
6. The referee signs only the result that they read, and an official result never changes, nor
   does its version.
7. Only one heat is in the water at a time, and a heat has only one run that isn't void.
8. An event's pages at one version show each swim exactly once, with nobody placed behind a slower
   swimmer and equal times sharing a place.
9. The referee closes only the standings that they read, and a closed event's standings never
   change, nor does its version.
10. A corrected run shows the times and places that it would have shown had it been stopped at that
    stamp in the first place.
11. Two races that aren't void never overlap on the pool clock.
12. A stop stamp that got OK is replaced only by a STOP that arrives later, even on a failing disk.
13. A meet that was stopped cleanly never opens as a new one because its logs were emptied.

## Other rules
- PORT and DATA both have to be set, or the server exits with 2. It exits with 3 if another server
  is using the folder, and with 4 if the saved meet is damaged or both of its logs are empty or
  gone. But after a kill, a log that was cut short can open without its last changes.
- DATA_THERE may also be true, yes or on, and is off if it's 0, false, no or off. With a value that
  isn't a yes or a no, the server exits with 2.
- While changes can't be saved, the server logs each failure. What it still answers (R24) comes from
  what was last saved.
- With PORT=0, the log doesn't say which port the system picked.
- Once an event has been closed, a server from before CLOSE refuses to start on that folder. If it
  was closed with a `count` of 0, so does a server from before that was allowed.
- Once a run has been corrected, a server from before corrections refuses to start on that folder.
- Until a run is signed, of two STOPs with new stamps the one that arrives last stands, whichever
  was sent last. So wait for a STOP's reply before correcting it. To go back to a stamp that was
  replaced, send one that's a millisecond off.
- Stet's runtime looks up the machine's memory limit, and reads variables of its own, whose names
  begin with STET_.
- Requests are answered in the order that they arrive.
- A shutdown waits for the request that's being saved, however slow the disk is.
