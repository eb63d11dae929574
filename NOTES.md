# Notes

## Open questions about the spec
- **What should a change get when the disk fails or is full?** The spec has no word for that, and
  an ERR promises that nothing changed, which isn't known after a failed sync. FULL would tell a
  device to give up on a reading. So the server logs the failure and sends no reply, and the client
  sends the request again. Queries, repeats and refusals are still answered, from what was last saved.
- **May the store use the clock and randomness?** Reach says no, but BUILD.md says to use the
  library's store, which uses both for its own files and upkeep. No reply depends on either. The
  alternative is a journal written for this server. Stet's runtime also looks up the machine's memory
  limit, and reads variables of its own, whose names begin with STET_.
- **What if a run's version passes 999999999?** It keeps counting, so no RULE or FINAL can name it,
  and the run can only be voided. That takes about a billion rulings on one run. The
  alternative is to refuse the change with FULL, which the spec's limits don't list.
- **Should a late copy of a refused request count?** A refusal leaves no trace, so each copy is judged
  afresh. An ARM that got BUSY is accepted if the network delivers it again once the pool is free.
- **Should PORT=0 be refused?** The system then picks a port, and the log doesn't say which. The
  alternative is to exit with 2.

## Rules that must always hold
1. A reading counts for the heat that it names and never for another, however late it arrives.
2. Nothing that got OK is lost, even in a crash, and a request is applied wholly or not at all.
3. Sending an accepted request again, or sending readings in another order, never changes a result.
4. A swimmer's time comes from their own lane's pad and buttons, or from the referee. It's never a
   start or a turn, and it's never rounded up.
5. Nobody is placed behind a slower swimmer, and equal times share a place.
6. The referee signs only the result that they read, and an official result never changes.
7. Only one heat is in the water at a time, and a heat has only one run that isn't void.

## Other rules
- PORT and DATA both have to be set, or the server exits with 2. It exits with 3 if another server
  is using the folder, and with 4 if the saved meet is damaged.
- An empty folder always begins a new meet. The store's log then advises setting DATA_THERE, but
  that has no effect here.
- Requests are answered in the order that they arrive.
- A shutdown waits for the request that's being saved, however slow the disk is.
