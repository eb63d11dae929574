# Lane timing server

This server works out the times and places at a swim meet. The timing crew tells it when each heat
starts and stops, and the touchpad and three backup buttons in each lane send it their readings. The
referee reads the result, rules on any doubtful lane and signs it. The server then ranks the event
across its heats.

It speaks plain text over UDP, so a request may be lost, repeated or delayed. If you hear no reply,
send the request again. Each reading names its run, so a late one still counts for its own heat.
SPEC.md has the whole protocol, with the rules and promises that are cited here as R1 or P1.
NOTES.md has the rules that must always hold.

## Running it

    stet build
    PORT=9000 DATA=data tmp/main

The server listens on 127.0.0.1 at PORT, keeps one meet in the folder DATA, and stops on SIGTERM or
SIGINT. Both settings are required. A new folder begins a new meet. So once the meet has begun, set
DATA_THERE=1 too, and a mistyped DATA can't begin another.

| Exit code | Why |
|-|-|
| 2 | A setting is missing or wrong, or DATA_THERE=1 and DATA holds no meet. |
| 3 | Another server is using the folder. |
| 4 | The saved meet is damaged, or its logs (state.0 and state.1) were emptied or removed. |
| 1 | Something else failed, and the log says what. |

## Timing a heat
This example takes one heat from its start to the close of its event. Start the server on a new
folder, and run these lines in bash in another terminal. The first two define `ask`, which sends a
request and prints its reply.

    exec 3<>/dev/udp/127.0.0.1/9000
    ask() { echo "$*" >&3; head -n 1 <&3; }

A request begins with a tag of your choice, which its reply repeats. Each reply is shown here after
a `#`. A request that's refused changes nothing, and gets `ERR` and a word that says why.

**Arm the heat.** A *run* is one attempt to swim a heat, and runs are numbered from 1. STATUS says
that the next is run 1, and that none is active. ARM makes that run heat 1 of event 7, in lanes 1, 2
and 3. Its last field says that no race takes under 20,000 ms, so an earlier touch is a start or a
turn.

    ask a STATUS                 # a OK 1 -
    ask b ARM 1 7 1 1,2,3 20000  # b OK

**Swim it.** START and STOP give the run and a *stamp*, which is a time in milliseconds on the pool
clock that all of the devices share. HIT gives readings as `lane:source:stamp`, where the source is
`P` for the pad, or `A`, `B` or `C` for a button. Its reply counts the readings that were new.

    ask c START 1 100000                          # c OK
    ask d HIT 1 1:P:130129 2:A:130100 2:B:130151  # d OK 3
    ask e STOP 1 140000                           # e OK

**Read the result.**

    ask f RESULT 1
    # f OK 1 7 1 STOPPED 5 1:30.12:PAD:1:OK 2:30.12:MEAN:1:OK 3:-:NONE:-:CHECK

The reply gives the run, event and heat, the run's state, and its *version*. That's 5 here, for the
START, the three readings and the STOP. Each lane then has an entry, `lane:time:basis:place:flag`,
whose time is in seconds and is cut down to hundredths. Lane 1's time comes from its pad. Lane 2
missed the pad, so its time is the mean of its two buttons, and they share first place. Lane 3 has
no time, so it's flagged CHECK for the referee.

**Sign it.** A run can't be signed while a lane is flagged CHECK. RULE gives the run, the version
that the referee read, a lane and a ruling. That's a time in milliseconds, `DQ` (disqualified),
`DNS` (did not start), `DNF` (did not finish), or `AUTO` to go back to the readings. The ruling takes
the version to 6, and FINAL signs the run at that version. If the run had changed in the meantime,
either would get STALE, and the referee would read RESULT again.

    ask g FINAL 1 5       # g ERR REVIEW
    ask h RULE 1 5 3 DNS  # h OK
    ask i FINAL 1 6       # i OK

**Close the event.** HEATS lists an event's heats as `heat:run:state`. STANDINGS ranks the swims of
all its heats, and puts the heat in front of each entry. Both take the event and the number of the
first item to show, and show up to 25. Their replies begin with the event, its state, its own
version and how many items there are in all.

    ask j HEATS 7 1
    # j OK 7 OPEN 8 1 1:1:FINAL
    ask k STANDINGS 7 1
    # k OK 7 OPEN 8 3 1:1:30.12:PAD:1:OK 1:2:30.12:MEAN:1:OK 1:3:-:DNS:-:OK

Once each of its runs is signed or void, CLOSE ends the event for good. It gives the event, the
version that the referee read, and how many signed heats the referee expects.

    ask l CLOSE 7 8 1  # l OK

## Putting a mistake right
To abandon a run that isn't signed, send VOID with its number. Its heat can then be armed again as
a new run. To close an event that was canceled, void its runs and give CLOSE a count of 0.

If a STOP had the wrong stamp, send STOP again with the right one. A run can be corrected ten times.
Once it's signed, it takes only an earlier stamp that leaves its result exactly the same. A race has
to start after the last one stopped, so if START gets CLOCK because that STOP was too late, correct
the STOP first.

## Limits, and what the crew can do
- **A delayed or refused STOP, or a refused VOID, is judged afresh when it arrives.** The server
  can't tell when it was sent. So until a run is signed, a wrong STOP that was held up can replace
  the right stamp, and a late copy of a VOID that got NORUN can void a good race. Wait for a STOP's
  reply before you correct it, check a run's number with STATUS before you void it, and read RESULT
  just before you sign. A wrong stop stamp can be corrected again, but a void run can't be brought
  back, so arm its heat under a new number.
- **A stop stamp that has been replaced can't be used again.** It's refused, because it may be a
  late copy of the old STOP. To go back to it, send a stamp that's a millisecond off.
- **A wrong START can't be corrected,** and the wrong times that it gives can be flagged OK. Void
  the run, or stop it and give each lane its time with RULE. If a run is signed with its START far
  in the future, no race can start before then. So void such a run instead of signing it. If it's
  too late for that, swim the remaining races as a new meet, in a new folder.
- **One full source makes a whole HIT get FULL.** A pad or a button holds 200 readings in each run,
  which a chattering one can use up. Send the other readings on their own.
- **After a kill, a log that's cut short can open without its last changes,** even a FINAL or a
  CLOSE. The logs are state.0 and state.1 in DATA, and an unfinished copy can cut one short. So stop
  the server cleanly before you copy its folder. If you have to use a copy from after a kill, check
  STATUS, HEATS and RESULT against your own records, and send what's missing again.
- **On a failing disk, a RULE that got no reply can come back at a restart,** even after a repeat of
  the lane's earlier RULE got OK. So read RESULT again before you sign. The version rises when the
  RULE comes back, so a FINAL with the version from before gets STALE.
- **After a restart on a full disk, a repeat's OK is less sure.** That it survives a power failure
  has been tested only on a simulated disk. Free some space and restart the server before you rely
  on such an OK. If the power fails first, send the request again.

## What's proved
`stet prove` checks the following for every input, within the bounds that the next section gives.

**Each lane gets the right time and place** (src/timing.stet and src/results.stet). Of each pad's or
button's readings, the earliest that counts is used (P1), and they're combined just as R9's table
says (P2). A lane's time comes from the referee's ruling, or else from its own devices in that run.
The order in which readings were stored makes no difference. Before it's cut to hundredths, a time
from the devices is never under the run's minimum or past its stop, and no time is rounded up. Nobody
is placed behind a slower swimmer, and equal times share a place (P3).

**Each command does what SPEC.md says** (src/meet.stet and src/commands.stet). It's accepted, refused
or taken for a repeat by the spec's checks, in their order, so a valid one is never refused. If it's
accepted, it leaves the state and the versions that the spec gives. A refusal changes nothing, and no
command changes a run that it doesn't name. A HIT stores all of its readings or none, each once, and
no other command adds or removes one (P4). A command that has changed the meet never changes it
again, however late a copy of it arrives.

**The meet stays in order** (src/meet_validity.stet and src/meet_promises.stet). At most one run is
active, a heat has only one run that isn't void, and runs are numbered with no gaps. The limits on
runs and readings are kept. Two races that aren't void never overlap on the pool clock (P11). A
corrected run shows the entries that the same readings and rulings would have given, had it been
stopped at that stamp in the first place (P10).

**The referee signs what they read** (src/meet_rules.stet and src/meet_promises.stet). A run's
entries stay the same until its version rises or it's voided. It's signed only by a FINAL that gives
its version, with no lane flagged CHECK. After that, its result and version never change (P7).

**An event's standings are complete, and closing them is final** (src/events.stet, src/standings.stet
and src/meet_events.stet). The standings have each lane of the event's stopped and signed runs
exactly once, with the time that RESULT shows and its place in the whole event. HEATS has each heat
once, with its latest run. Neither list changes until the event's version rises, so pages at one
version fit together (P8). An event is closed only by a CLOSE with its version and its number of
signed heats. It then stays closed, and its version, heats and standings never change (P9).

**A query shows what's stored** (src/queries.stet). RESULT and each page give the version that
belongs to the entries beside it. Nothing that's stored can make a query panic.

**The server only answers** (src/protocol.stet and src/main.stet). No datagram can make its parser
panic. A request gets one reply at most, which goes to its sender, and nothing else is sent. A
command that changes the meet gets no OK until the store has returned from saving it. A repeat or a
refusal asks the store to save nothing, unless it's a repeated STOP that R24 holds up. The code and
its libraries read no variable but PORT, DATA and DATA_THERE. Stet's runtime, which reads its own
STET_ variables, is outside that proof.

The store's seven rules in src/meet_rules.stet, such as that a signed result never changes, are also
checked before each change is saved.

## Where the proofs stop
The proofs begin with a request that has been parsed, and end with the text of its OK or the reason
for its refusal. They're about commands that finish. If one panics, just that request ends, with no
reply.

They assume that Stet's store works as documented: that its tables and indexes are right, that a
change which has returned is on disk, and that rows read back unchanged.

They hold for a meet that began empty, that only this server has changed, and whose folder has lost
nothing. When a folder is opened, each run has to have the stamps that its state needs, but nothing
checks the rules about the whole meet, such as that one run at most is active. A folder that has lost
all of its files looks new, which is what DATA_THERE is for.

## What's only tested
`stet test --thorough --scripts` runs all of these.

**Reading requests is tested** against a plain account of the format (src/wire_model.tests), on
generated requests and on every one-byte change to a sample of each verb.

**Whole conversations are tested** against a plain model of the spec (src/model.tests), reply by
reply, on random meets. That covers the words in replies, the code in src/main.stet that passes
requests and replies along, and that no command panics. The model leaves out the limits on runs and
readings, which have tests of their own. Another test shuffles and repeats HITs among other requests,
and expects the same results (P5).

**Races and failures are tested** by running the real server on a simulated network and disk.
- Requests take effect one at a time and are answered in order, even when callers act at once.
- Nothing that got OK is lost to a kill, a power failure or a bad disk (P6).
- While the disk fails, queries, refusals and repeats are still answered, except for the STOPs that
  R24 holds up. A stop stamp that got OK is replaced only by a STOP that arrives later (P12).
- A meet whose logs were emptied, cut or removed never opens as a new one (P13), and a server that
  failed while creating its folder starts the next time. The check goes by the names and sizes of the
  store's files (src/data_folder.stet), so these tests guard an upgrade of Stet too.
- With DATA_THERE=1, a folder with no meet is left as it is.

**The built server is tested** by the scripts in test/. It refuses a folder that's in use, or whose
bytes were changed after a clean stop. It opens meets that were saved before CLOSE and before
corrections existed. It holds 5,000 runs and a million readings through a kill, and the median page
of the largest event takes under a tenth of a second.

Measured by hand, such a meet takes about 50 MB of memory and restarts in well under a second. A page
of STANDINGS takes about 20 ms and one of HEATS about 1 ms. Correcting the first of 5,000 runs takes
about 6 ms, plus the wait for the disk.
