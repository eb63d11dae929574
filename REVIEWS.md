# Reviews

## 2027-01-06, at eb30465
No bug was found. Five gaps that could hurt a user are below, for the owner to decide.

### What was tried, on the built server
- About 585,000 random requests against a new model of SPEC.md, with 1,680 restarts. They drew every
  refusal word, and covered corrections, late copies, ties, stamps at each edge and mangled
  datagrams. Every reply matched. Datagrams of 0 and 65,507 bytes were answered rightly too.
- Eight callers at once, through 100 kills and shutdowns. No OK was lost, and no HIT was half stored.
- Writes that fail part way and then work again. The replies still matched the model.
- A full meet of 5,000 runs and a million readings, with 999 heats in one event, each corrected ten
  times. The slowest page of STANDINGS took 43 ms, and a restart 0.1 s.
- A second server on the same port, and on the same folder through a link. Both are refused.
- The folder or its log removed, replaced or overwritten while in use. Changes then get no OK.
- Each saved file deleted, cut short or changed by a bit, after a clean stop and after a kill. The
  meet was whole or the server exited with 4, but for gap 3.

### For the owner to decide, worst first
Gaps 1 and 2 begin with `ARM 1 7 1 1,2 20000`, `START 1 100000` and `HIT 1 1:P:130000 2:P:141000`.

1. **A delayed wrong STOP overrules the right one** (R23 and NOTES.md). `STOP 1 135000` is held up in
   the network, so the operator sends `STOP 1 145000`, and lane 2 shows `2:41.00:PAD:2:OK`. The first
   STOP then arrives and gets OK, and lane 2 becomes `2:-:NONE:-:CHECK`. Sending the right STOP again
   gets STALE. Waiting for a reply, as NOTES.md advises, doesn't always help: if the wrong STOP was
   refused with STATE for arriving ahead of its START, a late copy of it does the same. A FINAL with
   the version from before the change does get STALE.
2. **A mistaken correction can't be taken back, though the ticket allows it** (NOTES.md's open
   question). After `STOP 1 145000` and `STOP 1 135000`, `STOP 1 145000` gets `ERR STALE`, as R23
   says. TICKET.md has no such check, and would give OK. `STOP 1 145001` restores lane 2's time.
3. **After a kill, a log that has been cut short is taken for the whole meet.** Send
   `ARM 1 7 1 1 20000`, `START 1 100000`, `HIT 1 1:P:130129`, `STOP 1 140000`, `FINAL 1 3` and
   `CLOSE 7 5 1`. Kill the server, and cut state.1 to 2,450 bytes, as an unfinished copy of the folder
   might. The server starts with the event OPEN and the run STOPPED, and `HIT 1 1:P:125000` changes
   the signed 30.12 to 25.00. Cutting a longer meet's log in half lost half of its 3,000 runs. The
   server logs only that it removed a few incomplete bytes, or nothing if the cut falls between two
   records. NOTES.md says that a damaged meet exits with 4, and after a clean stop the same cut does.
   It isn't counted as a bug, since it takes damage from outside and is the store's way of starting
   after a crash.
4. **A mistyped or missing DATA folder begins a new meet** (NOTES.md). The log warns of it, and
   advises DATA_THERE=1, but with that set the server still starts empty.
5. **An event whose runs are all void can't be closed** (NOTES.md). A count of 1 gets REVIEW, and 0
   gets MALFORMED, so nothing can stop a canceled event from being armed again.

## 2027-01-06, second review, at 099a2f0
No bug was found. Six more gaps are below, for the owner to decide. Gap 6 is the nearest to a bug.

### What was tried, on the built server
Random requests were compared, reply by reply, with another new model of SPEC.md.
- Upgrades: 40 random meets (145,000 requests) passed through three older builds and this one, with
  kills and late copies between. Going back either gave the same results or was refused with 2.
- The store's rewrite of its log: 85 kills, 45 shutdowns and 50 file size limits while one was under
  way, and 74 more stops during the next start. Nothing that got OK was lost.
- Failing syncs, writes, truncations, sends and receives, injected with strace. Whether the client
  asked again or gave up, the replies matched the model. Gap 6 came from a case built by hand.
- One server through 184,000 requests, pauses of 40 s, and memory limits of 16 to 64 MB. When memory
  is full a change gets no reply, and the meet opens again with more.
- A copy of a folder that's in use, with files mixed in from older copies, newer ones or another
  meet. It opened a whole log or exited with 4, but for gap 10.
- Odd names for DATA, a meet inside another's folder, a folder with other files in it, odd values
  of PORT, eight signals, closed or full output, few descriptors, and 100,000 senders that vanish.
- The largest event, with every lane ruled AUTO and every run corrected ten times. The slowest page
  took 39 ms.

### For the owner to decide, worst first
Gaps 6, 7 and 9 begin with `ARM 1 7 1 1,2 20000` and `START 1 100000`.

6. **On a failing disk, a restart can overturn a STOP that got OK.** Send
   `HIT 1 1:P:130000 2:P:141000` and `STOP 1 145000`. Then make fdatasync, fsync and ftruncate fail
   with EIO. A wrong `STOP 1 135000` gets no reply. The operator sends `STOP 1 145000` again and gets
   OK, and RESULT shows `2:41.00:PAD:2:OK`. After a kill or a clean stop, and a restart, it shows
   `2:-:NONE:-:CHECK`, `STOP 1 145000` gets STALE, and the new log has no warning. It happens even if
   the disk recovers first, unless another change has been saved since. It isn't counted as a bug,
   since P6 lets an unanswered request be applied, and NOTES.md has repeats answered while the disk
   fails. But a reader of NOTES.md's rule 2, "Nothing that got OK is lost", wouldn't expect it.
7. **Signing a run whose STOP is too late holds up the meet** (R4, R14 and R23). Send
   `HIT 1 1:P:130000 2:P:131000`, the ticket's typo `STOP 1 3400000`, and `FINAL 1 4`. RESULT shows no
   stamps, so the referee can't see the mistake. After `ARM 2 7 2 1 20000`, `START 2 200000` gets
   CLOCK, and both STOP and VOID of run 1 get STATE. No race can start for 53 minutes. If a signed
   run's START and STOP were both far in the future, none can ever start in that meet.
8. **A wrong START can't be put right, and its times are flagged OK** (R4). After
   `ARM 1 7 1 1 20000` and `START 1 10000`, the right `START 1 100000` gets STATE.
   `HIT 1 1:P:130000` and `STOP 1 140000` then give `1:120.00:PAD:1:OK` for a swim of 30.00.
9. **A chattering pad blocks good readings that are sent with its own** (R6). After 200 readings from
   lane 1's pad that are all too early to count, `HIT 1 1:P:130000 2:P:131000 1:A:130010` gets FULL.
   Both lanes show NONE and CHECK, and sending the same HIT again can't help.
10. **A meet whose two log files are both emptied begins again as a new one.** Cut state.0 and state.1
    to 0 bytes, even after a clean stop, and STATUS gives `OK 1 -`. The log does warn of it, but
    NOTES.md says that a damaged meet exits with 4. The same warning, that the server "is starting
    with no data", is logged when only an unused state.0 is missing and the whole meet does open.
11. **A late copy of a refused VOID voids a good race** (R16). `VOID 2` gets NORUN before run 2 is
    armed. A copy that arrives after run 2 has been swum, and before it's signed, gets OK, and nothing
    brings its times back. VOID carries no version, so the server can't tell.
