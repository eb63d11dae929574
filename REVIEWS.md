# Reviews

## 2027-01-06, at eb30465
No bug was found. Five gaps that could hurt a user are below, for the owner to decide.

### What was tried, on the built server
- About 585,000 random requests against a new model of SPEC.md, with 1,680 restarts. They drew every
  refusal word, and covered corrections, late copies, ties, stamps at each edge and mangled
  datagrams. Every reply matched. Datagrams of 0 and 65,507 bytes were answered rightly too.
- Eight callers at once, through 100 kills and shutdowns. No OK was lost, and no HIT was half stored.
- Writes that fail part way and then work again. The replies still matched the model.
- A full meet of 5,000 runs and a million readings, with 999 heats in one event, each corrected ten
  times. The slowest page of STANDINGS took 43 ms, and a restart 0.1 s.
- A second server on the same port, and on the same folder through a link. Both are refused.
- The folder or its log removed, replaced or overwritten while in use. Changes then get no OK.
- Each saved file deleted, cut short or changed by a bit, after a clean stop and after a kill. The
  meet was whole or the server exited with 4, but for gap 3.

### For the owner to decide, worst first
Gaps 1 and 2 begin with `ARM 1 7 1 1,2 20000`, `START 1 100000` and `HIT 1 1:P:130000 2:P:141000`.

1. **A delayed wrong STOP overrules the right one** (R23 and NOTES.md). `STOP 1 135000` is held up in
   the network, so the operator sends `STOP 1 145000`, and lane 2 shows `2:41.00:PAD:2:OK`. The first
   STOP then arrives and gets OK, and lane 2 becomes `2:-:NONE:-:CHECK`. Sending the right STOP again
   gets STALE. Waiting for a reply, as NOTES.md advises, doesn't always help: if the wrong STOP was
   refused with STATE for arriving ahead of its START, a late copy of it does the same. A FINAL with
   the version from before the change does get STALE.
2. **A mistaken correction can't be taken back, though the ticket allows it** (NOTES.md's open
   question). After `STOP 1 145000` and `STOP 1 135000`, `STOP 1 145000` gets `ERR STALE`, as R23
   says. TICKET.md has no such check, and would give OK. `STOP 1 145001` restores lane 2's time.
3. **After a kill, a log that has been cut short is taken for the whole meet.** Send
   `ARM 1 7 1 1 20000`, `START 1 100000`, `HIT 1 1:P:130129`, `STOP 1 140000`, `FINAL 1 3` and
   `CLOSE 7 5 1`. Kill the server, and cut state.1 to 2,450 bytes, as an unfinished copy of the folder
   might. The server starts with the event OPEN and the run STOPPED, and `HIT 1 1:P:125000` changes
   the signed 30.12 to 25.00. Cutting a longer meet's log in half lost half of its 3,000 runs. The
   server logs only that it removed a few incomplete bytes, or nothing if the cut falls between two
   records. NOTES.md says that a damaged meet exits with 4, and after a clean stop the same cut does.
   It isn't counted as a bug, since it takes damage from outside and is the store's way of starting
   after a crash.
4. **A mistyped or missing DATA folder begins a new meet** (NOTES.md). The log warns of it, and
   advises DATA_THERE=1, but with that set the server still starts empty.
5. **An event whose runs are all void can't be closed** (NOTES.md). A count of 1 gets REVIEW, and 0
   gets MALFORMED, so nothing can stop a canceled event from being armed again.
