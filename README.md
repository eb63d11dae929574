# Lane timing server

A UDP server for the timing crew at a swim meet. It arms heats, gathers touchpad and backup button
readings, settles each lane's time and place, and ranks each event across its heats. Requests may be
lost, repeated or reordered, and a late reading still counts for its own heat. SPEC.md has the
protocol, and NOTES.md the rules that must always hold.

## Running it

    stet build
    PORT=9000 DATA=data tmp/main

It listens on 127.0.0.1, keeps one meet in the folder DATA, and stops on SIGTERM or SIGINT. A new
folder begins a new meet. So once the meet has begun, set DATA_THERE=1 too, and a mistyped DATA
can't begin another.

| Exit code | Why |
|-|-|
| 2 | A setting is missing or wrong, or DATA_THERE=1 and DATA holds no meet |
| 3 | Another server is using the folder |
| 4 | The saved meet is damaged, or its logs (state.0 and state.1) were emptied or removed |
| 1 | Another failure, which the log gives |

To swim a heat, run this in bash:

    exec 3<>/dev/udp/127.0.0.1/9000
    ask() { echo "$*" >&3; head -n 1 <&3; }
    ask a ARM 1 7 1 1,2 20000
    ask b START 1 100000
    ask c HIT 1 1:P:130129 2:A:130100 2:B:130151
    ask d STOP 1 140000
    ask e RESULT 1

The last reply is `e OK 1 7 1 STOPPED 5 1:30.12:PAD:1:OK 2:30.12:MEAN:1:OK`. To sign that
result, read the event's standings and close it:

    ask f FINAL 1 5
    ask g STANDINGS 7 1
    ask h CLOSE 7 7 1

The standings are `g OK 7 OPEN 7 2 1:1:30.12:PAD:1:OK 1:2:30.12:MEAN:1:OK`, at version 7.

A STOP with the wrong stamp is put right by sending STOP again, up to ten times, until the run is
signed or voided. A stamp that has been replaced gets STALE, since it may be a late copy. A signed
run can still take an earlier stamp as one of those ten, if its result stays exactly the same. So
if START gets CLOCK because the last STOP was too late, send that STOP again with the right stamp.

An event that was canceled is closed with a count of 0, once its runs have been voided.

## Limits, and what the crew can do
- **A delayed or refused STOP, or a refused VOID, is judged afresh when it arrives.** The server
  can't tell when it was sent. So until a run is signed, a wrong STOP that was held up can replace
  the right stamp, and a late copy of a VOID that got NORUN can void a good race. Wait for a STOP's
  reply before you correct it, check a run's number with STATUS before you void it, and read RESULT
  just before you sign. A wrong stop stamp can be corrected again, but a void run can't be brought
  back, so arm its heat under a new number.
- **A stop stamp that has been replaced can't be used again.** It's refused, because it may be a
  late copy of the old STOP. To go back to it, send a stamp that's a millisecond off.
- **A wrong START can't be corrected,** and the times that follow from it aren't flagged. Void the
  run, or stop it and give each lane its time with RULE. If a run is signed with its START far in the
  future, no race can start before then. So void such a run instead of signing it. If it's too late
  for that, swim the remaining races as a new meet, in a new folder.
- **One full source makes a whole HIT get FULL.** A pad or a button holds 200 readings in each run,
  which a chattering one can use up. Send the other readings on their own.
- **After a kill, a log that's cut short can open without its last changes,** even a FINAL or a
  CLOSE. The logs are state.0 and state.1 in DATA, and an unfinished copy can cut one short. So stop
  the server cleanly before you copy its folder. If you have to use a copy from after a kill, check
  STATUS, HEATS and RESULT against your own records, and send what's missing again.
- **On a failing disk, a RULE that got no reply can come back at a restart,** even after a repeat of
  the lane's earlier RULE got OK. So read RESULT again before you sign. The version rises when the
  RULE comes back, so a FINAL with the version from before gets STALE.
- **After a restart on a full disk, a repeat's OK is less sure.** That it survives a power failure
  has been tested only on a simulated disk. Free some space and restart the server before you rely
  on such an OK. If the power fails first, send the request again.

## What's proved
**Results** (src/timing.stet and src/results.stet)
- **Picking (P1).** Of one source's stamps, the earliest that counts is picked, and none is picked
  only if none counts.
- **Settling (P2).** Every row of R9's table gives its time, basis and flag. A pad or button time
  always gives a time, between the least and the greatest of them. A lane with no time, or one that
  a single button timed, is flagged CHECK unless the referee has ruled on it or the run is void.
- **Placing (P3).** A place is one plus the number of smaller times, so nobody is placed behind a
  slower swimmer and equal times share a place. A time is never rounded up.
- **Each entry comes from its own lane:** from its ruling if it has one, or else from its own pad
  and three buttons in that run. Before it's cut to hundredths, a time from those is never under the
  run's minimum or past its stop. Readings of other lanes and runs can't change a lane's time, basis
  or flag, and the order in which readings were stored changes nothing in a result.
- **Correcting (P10).** A corrected run shows the entries that it would have shown, from the same
  readings and rulings, had it been stopped at that stamp in the first place.
- RESULT prints a run's entries beside its state and version, and STATUS prints the next number and
  the active run. Nothing that's stored can make either panic.

**Events** (src/events.stet, src/standings.stet and src/meet_events.stet)
- **Standings (P8).** They have each lane of the event's STOPPED and FINAL runs exactly once, with the
  time, basis and flag that RESULT shows, and nothing else. They go by time, heat and lane, with no
  time last. A place is one plus the number of smaller times in the whole event, so nobody is placed
  behind a slower swimmer and equal times share a place.
- HEATS has each of the event's heats once, in ascending order, with its latest run.
- A page holds the 25 items from `from` on, or as many as remain, beside the event's state, version
  and total. NOEVENT is given just when the event has no run. Nothing that's stored can make a page
  panic.
- An event's version counts the changes to its runs (R18), other than a correction of a FINAL run.
  It never falls, and until it rises the event's heats and standings stay the same, so pages at one
  version come from one list.
- **Closing (P9).** An event is closed only by a CLOSE that gives its version and its number of FINAL
  runs, when all of its runs are FINAL or VOID. It then stays closed, and its version, heats and
  standings never change.

**Commands** (src/meet.stet and src/commands.stet)
- ARM, START, HIT, STOP, RULE, FINAL, VOID and CLOSE are each accepted, refused or treated as a repeat
  just as SPEC.md says, with the checks in its order. So a valid one is never refused.
- An accepted command leaves its run or event in just the state that the spec gives, and a copy that
  follows it at once is a repeat.
- A refusal changes nothing, and no command changes a run that it doesn't name. An OK means that the
  meet holds what was asked for.
- **Storing readings (P4).** An accepted HIT leaves its run with just the old readings and the given
  ones, each once, and answers with the number that were new. The run's state, setup, stamps and
  rulings stay as they were. No other command adds or removes a reading.
- The version rises by one for START, STOP, a correction of a STOPPED run, RULE and each new reading,
  and for nothing else (R12).
- A run becomes FINAL only from STOPPED, by a FINAL that gives its version, with no lane flagged
  CHECK (R13). A lane's ruling changes only by a RULE for that lane.
- A command that has changed the meet never changes it again, however late a copy of it arrives. So
  a copy of an accepted STOP never undoes a correction. A STOP that was delayed or refused has no
  such protection: if it arrives after the right one, it can replace the right stamp.

**The meet, after any number of changes** (src/meet_rules.stet)
- At most one run is active (R2), and a heat has only one run that isn't VOID (R3). A closed
  event's runs are all FINAL or VOID.
- Runs are numbered from 1 with no gaps, and there are at most 5,000.
- The meet's total is the number of readings that it holds. That's at most 1,000,000, and at most
  200 for one source in one lane of one run. Each reading belongs to a lane of a run that exists.
- Two races that aren't void never overlap on the pool clock, even by sharing a stamp (P11).
- A run's entries stay the same until its version rises or it's voided, so the referee signs what
  they read. A FINAL run's result and version never change (P7), even when it takes an earlier stop
  stamp (R25).

**The socket** (src/protocol.stet and src/main.stet)
- No datagram can make the parser panic.
- The server sends nothing but replies. A request gets one at most, which goes to its sender. A
  command that changes the meet gets no OK until the store has returned from making the change.
- A repeat or a refused command is answered without asking the store to save anything, unless it's a
  repeated STOP whose run is in doubt (R24). Which runs are in doubt is only tested.
- Neither the server's code nor its libraries read the environment, except where PORT, DATA and
  DATA_THERE are read. Stet's runtime, which reads its own STET_ variables, is outside this proof.

## Where the proofs stop
- They begin with a request that has been parsed, and end with the text of its OK or the reason for
  its refusal. Reading the datagram and its tag is only tested. So are the words for states, bases,
  flags and refusals, and the lines of src/main.stet that pass along each request, the saved meet and
  the reply.
- They assume that the library's store works as documented: its tables and indexes, that a change
  which has returned is on disk, and that rows read back unchanged.
- They're about commands that finish. That no command panics is only tested. A panic ends just that
  request, which gets no reply.
- They hold for a meet that began empty and that only this server has changed. When a folder is
  opened, nothing checks the rules about the whole meet, such as that one run at most is active.
- They don't cover a folder that has lost part of its data. If the server was killed and its log is
  then cut short, as by an unfinished copy, it can start without the lost changes, even a FINAL or a
  CLOSE. A folder that has lost all of its files looks new, which is what DATA_THERE is for.

## What's also checked at run time
Before the store saves a change, it checks these rules, which are proved as well:
- A FINAL run doesn't change, except to take an earlier stop stamp that leaves its entries the same.
- Otherwise, a run's readings, stamps and rulings change only if its version rises.
- A run is never removed, goes through its states in order, and keeps its setup and stamps. The one
  exception is that a STOPPED or FINAL run can get a stop stamp that it has never had.
- A run becomes FINAL only from STOPPED, at the same version, with no lane flagged CHECK.
- A closed event stays closed, gets no new run, and its runs don't change, but for such an
  earlier stop stamp.

A run that's read from the disk has to have the stamps that its state needs.

## What's only tested
- That a request is read correctly, and a bad one gets the right word and tag. The parser is compared
  with a plain account of the format (src/wire_model.tests), on generated requests and on every
  one-byte change to a sample of each verb.
- Whole conversations. Random meets are compared, reply by reply, with a plain model of the spec
  (src/model.tests), which leaves out the limits on runs and readings. P5 and P10 are tested from
  end to end, with HITs that are shuffled among other requests, and for P5 repeated too.
- That nothing that got OK is lost to a kill, a power failure or a bad disk (P6).
- That a stop stamp which got OK is replaced only by a STOP that arrives later (P12), on a disk that
  fails its writes, syncs and truncations from any point on.
- That queries, refusals and repeats get their replies while the disk is failing, except for a STOP
  that's in doubt.
- That a meet whose logs were emptied, cut or removed never opens as a new one (P13), and that a
  server which failed while creating its folder starts the next time. The check goes by the names and
  sizes of the store's files (src/data_folder.stet), so these tests guard an upgrade of Stet too.
- That with DATA_THERE=1, a folder with no meet is left as it is, and the server exits with 2.
- That the server won't start on a folder that's in use, or whose bytes were changed after a clean
  stop (test/bad_folder.py).
- That requests take effect one at a time and are answered in order, even when callers act at once.
- Two full meets on the built server, each of 5,000 runs and a million readings. One packs them into
  a few runs (test/full_meet.py), and one spreads them over every lane (test/wide_meet.py). Measured
  by hand, such a meet takes about 50 MB of memory, and restarts in well under a second.
- That a page of the largest event takes under a tenth of a second (test/largest_event.py). With 999
  heats, 5,000 runs and a million readings, STANDINGS took about 20 ms and HEATS about 1 ms.
- That a meet from before events could be closed opens with the right versions (test/old_meet.py).
- That a run which was saved before corrections existed can be corrected (test/correct_old_meet.py).
  Measured by hand, correcting the first of 5,000 runs takes about 6 ms, plus the wait for the disk.
