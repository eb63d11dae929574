# Lane timing server

A UDP server for the timing crew at a swim meet. It arms heats, gathers touchpad and backup button
readings, and settles each lane's time and place. Requests may be lost, repeated or reordered, and a
late reading still counts for its own heat. SPEC.md has the protocol, and NOTES.md the open questions.

## Running it

    stet build
    PORT=9000 DATA=data tmp/main

It listens on 127.0.0.1, keeps one meet in the folder DATA, and stops on SIGTERM or SIGINT. To swim
a heat, run this in bash:

    exec 3<>/dev/udp/127.0.0.1/9000
    ask() { echo "$*" >&3; head -n 1 <&3; }
    ask a ARM 1 7 1 1,2 20000
    ask b START 1 100000
    ask c HIT 1 1:P:130129 2:A:130100 2:B:130151
    ask d STOP 1 140000
    ask e RESULT 1

The last reply is `e OK 1 7 1 STOPPED 5 1:30.12:PAD:1:OK 2:30.12:MEAN:1:OK`.

## What's proved
- **Picking (P1).** Of one source's stamps, the earliest that counts is picked, and none is picked
  only if none counts.
- **Settling (P2).** A pad or button time always gives a time, between the least and the greatest of
  them. A pad time is used unless two or three buttons give a backup time that disagrees. A pad and
  a backup that disagree are always flagged CHECK.
- **Placing (P3).** A place is one plus the number of smaller times, so nobody is placed behind a
  slower swimmer and equal times share a place. Cutting a time to hundredths never rounds it up.
- **Storing readings (P4).** An accepted HIT leaves its run with just the old readings and the given
  ones, each once. No HIT changes another run, and a refused one changes nothing.
- **No request changes what's stored for a FINAL run,** and a run's readings never change without
  its version rising. The store also checks both before it saves any change.
- No datagram can make the parser panic.

The proofs about stored data assume that the library's tables work as documented.

## What's only tested
- That a request is read correctly, and that RESULT gives each lane's own readings and ruling to the
  proved functions and prints their answers. The flags of lanes with no pad time are only tested too.
- Which requests are refused or taken for repeats, and the limits. Random meets are compared, reply
  by reply, with a plain model of the spec (src/model.tests), which leaves out the limits.
- That the order and repetition of HITs don't matter (P5), that nothing that got OK is lost to a
  kill, a power failure or a bad disk (P6), and that callers acting at once can't change a FINAL
  result (P7).
- A full meet of 5,000 runs and a million readings, on the built server (test/full_meet.py). It takes
  about 50 MB of memory, and restarts in well under a second.
